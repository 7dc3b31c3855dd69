// The outside aligner's API, which README.md describes. Nothing that it sends is trusted.
import json { Json }
import settings
import web
import ./album { Ms, Song }
import ./board { Heard, Percent, Span }
import ./plan { Answer, Question }

pub type Aligner { api: web.Client }

// The client makes one attempt at a call, so that other questions can go ahead of a retry.
pub fn Aligner.new(url: Url, timeout: Duration) -> Aligner {
  auth = if settings.has("ALIGNER_TOKEN") {
    some(web.bearer_from_env("ALIGNER_TOKEN", url))
  } else {
    none
  }

  Aligner { api: web.Client { site: web.site(url), auth, timeout } }
}

pub data Query is Json { audio: Text, from_ms: Ms, to_ms: Ms, lines: List<Text> }

// Whether this asks for the question's lines, in its window, of this song's recording.
pub spec fn Query.asks(self, song: Song, question: Question) -> Bool {
  stretch = question.stretch
  (first, count) = match question.task {
    :locate(line) => (line, 1)
    :align => (stretch.first, stretch.end - stretch.first)
  }

  @audio == song.audio
    and @from_ms == stretch.window.start
    and @to_ms == stretch.window.end
    and @lines.size == count
    and every i, text in @lines { song.lines.get(first + i) is some(line) and text == line }
}

pub fn Query.new(song: Song, question: Question) -> Query {
  claim result.asks(song, question)

  window = question.stretch.window
  Query { audio: song.audio, from_ms: window.start, to_ms: window.end, lines: question.lines(song) }
}

data FoundLine { start_ms: Ms, end_ms: Ms, confidence: Percent } where start_ms < end_ms
data Alignment is Json { fits: Bool, lines: List<FoundLine> = [] }

// `trouble` tells the operator what went wrong, and `pause` is how long the aligner asked to be
// left alone.
pub data Reply { answer: Answer, trouble: Text? = none, pause: Duration = 0s }

// Whether the answer is what the aligner said: the same times in the same order, or else a misfit.
spec fn Alignment.says(self, answer: Answer) -> Bool {
  if not @fits { return answer == :setback(:no_fit) }
  answer is :heard(heard) and heard.size == @lines.size and every i, line in @lines {
    heard[i].span.start == line.start_ms
      and heard[i].span.end == line.end_ms
      and heard[i].confidence == line.confidence
  }
}

// A successful response that holds an alignment is passed on as it is. Nothing else can time a line
// or cost an anchor.
spec fn is_reading_of(answer: Answer, sent: web.SendResult) -> Bool {
  if sent is :response(response)
      and 200 <= response.status <= 299
      and response.json() succeeds
      and response.parse_json<Alignment>() returns alignment {
    alignment.says(answer)
  } else {
    answer is :silence | :setback(:bad_answer | :refused)
  }
}

pub fn Aligner.ask(self, query: Query) -> Reply {
  claim before web.Client.send(_, _, call) {
    call.body is :json(body) and body == json.encode(query)
  }

  claim web.Client.send.calls.size == 1
  claim any web.Client.send(_, _, _) returned sent { is_reading_of(result.answer, sent) }

  call = web.Request { method: "POST", body: :json(json.encode(query)), effect: :reads }
  sent = @api.send("/align", call)
  match sent {
    :response(response) => read_response(response, Clock.now())
    :too_large(_, _) => Reply { answer: :setback(:bad_answer), trouble: sent.describe() }
    :invalid(_) => Reply { answer: :setback(:refused), trouble: sent.describe() }
    :not_sent(reason) if reason.is_lasting() => Reply {
      answer: :setback(:refused),
      trouble: sent.describe(),
    }
    :not_sent(_) | :truncated(_, _) | :lost(_) | :timed_out => Reply {
      answer: :silence,
      trouble: sent.describe(),
    }
    :canceled(_) => Reply { answer: :silence }
  }
}

fn read_response(response: web.Response, now: Moment) -> Reply {
  match response.status {
    200..=299 => read_body(response)
    408 | 429 | 500..=599 => Reply {
      answer: :silence,
      trouble: "status {response.status}",
      pause: response.retry_after(now) else 0s,
    }
    else => Reply { answer: :setback(:refused), trouble: "status {response.status}" }
  }
}

fn read_body(response: web.Response) -> Reply {
  // A body that isn't JSON at all was cut off, or came from a proxy, so it says nothing of the
  // song.
  _ = response.json() catch _ {
    return Reply { answer: :silence, trouble: "a body that isn't JSON" }
  }

  alignment = response.parse_json<Alignment>() catch _ {
    return Reply { answer: :setback(:bad_answer), trouble: "JSON that isn't an alignment" }
  }

  if not alignment.fits { return Reply { answer: :setback(:no_fit) } }
  Reply { answer: :heard(alignment.lines.map(line => line.heard())) }
}

fn FoundLine.heard(self) -> Heard {
  Heard { span: Span { start: @start_ms, end: @end_ms }, confidence: @confidence }
}
