// The outside aligner's API, which README.md describes. Nothing that it sends is trusted.
import json { Json }
import settings
import web
import ./album { Ms, Song }
import ./board { Heard, Percent, Span }
import ./plan { Answer, Question }

pub type Aligner { api: web.Client }

// The client makes one attempt at a call, so that other questions can go ahead of a retry.
pub fn Aligner.new(url: Url, timeout: Duration) -> Aligner {
  auth = if settings.has("ALIGNER_TOKEN") {
    some(web.bearer_from_env("ALIGNER_TOKEN", url))
  } else {
    none
  }

  Aligner { api: web.Client { site: web.site(url), auth, timeout } }
}

pub data Query is Json { audio: Text, from_ms: Ms, to_ms: Ms, lines: List<Text> }

pub fn Query.new(song: Song, question: Question) -> Query {
  window = question.stretch.window
  Query { audio: song.audio, from_ms: window.start, to_ms: window.end, lines: question.lines(song) }
}

data FoundLine { start_ms: Ms, end_ms: Ms, confidence: Percent } where start_ms < end_ms
data Alignment is Json { fits: Bool, lines: List<FoundLine> = [] }

// `trouble` tells the operator what went wrong, and `pause` is how long the aligner asked to be
// left alone.
pub data Reply { answer: Answer, trouble: Text? = none, pause: Duration = 0s }

pub fn Aligner.ask(self, query: Query) -> Reply {
  call = web.Request { method: "POST", body: :json(json.encode(query)), effect: :reads }
  sent = @api.send("/align", call)
  match sent {
    :response(response) => read_response(response, Clock.now())
    :too_large(_, _) => Reply { answer: :setback(:bad_answer), trouble: sent.describe() }
    :invalid(_) => Reply { answer: :setback(:refused), trouble: sent.describe() }
    :not_sent(reason) if reason.is_lasting() => Reply {
      answer: :setback(:refused),
      trouble: sent.describe(),
    }
    :not_sent(_) | :truncated(_, _) | :lost(_) | :timed_out => Reply {
      answer: :silence,
      trouble: sent.describe(),
    }
    :canceled(_) => Reply { answer: :silence }
  }
}

fn read_response(response: web.Response, now: Moment) -> Reply {
  match response.status {
    200..=299 => read_body(response)
    408 | 429 | 500..=599 => Reply {
      answer: :silence,
      trouble: "status {response.status}",
      pause: response.retry_after(now) else 0s,
    }
    else => Reply { answer: :setback(:refused), trouble: "status {response.status}" }
  }
}

fn read_body(response: web.Response) -> Reply {
  // A body that isn't JSON at all was cut off, or came from a proxy, so it says nothing of the
  // song.
  _ = response.json() catch _ {
    return Reply { answer: :silence, trouble: "a body that isn't JSON" }
  }

  alignment = response.parse_json<Alignment>() catch _ {
    return Reply { answer: :setback(:bad_answer), trouble: "JSON that isn't an alignment" }
  }

  if not alignment.fits { return Reply { answer: :setback(:no_fit) } }
  Reply { answer: :heard(alignment.lines.map(line => line.heard())) }
}

fn FoundLine.heard(self) -> Heard {
  Heard { span: Span { start: @start_ms, end: @end_ms }, confidence: @confidence }
}
