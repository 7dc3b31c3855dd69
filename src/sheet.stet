// The timed lyrics that are delivered.
import json { Json }
import ./album { Album, Ms, Song }
import ./board { Timing }
import ./estimate
import ./plan { Plan }
import ./review { Doubt }

pub type Source = anchor | aligned | estimated
pub data TimedLine { text: Text, start_ms: Ms, end_ms: Ms, source: Source, review: Doubt? }

// A run of lines to listen to. Here and in `withdrawn_anchors`, lines are numbered from 1.
pub data Passage { first_line: Int, last_line: Int, start_ms: Ms, end_ms: Ms, reasons: List<Doubt> }

pub data TimedSong {
  title: Text,
  audio: Text,
  lines: List<TimedLine>,
  passages_to_review: List<Passage>,
  withdrawn_anchors: List<Int>,
}

pub data Sheet { title: Text, songs: List<TimedSong> }

pub Sheet is Json

// The lines have the song's exact text, in order, and their times are in the song and never
// overlap.
spec fn is_timing_of(lines: [TimedLine], song: Song) -> Bool {
  lines.size == song.lines.size and every i, line in lines {
    line.text == song.lines[i]
      and line.start_ms < line.end_ms <= song.duration_ms
      and every later in i + 1..lines.size { line.end_ms <= lines[later].start_ms }
  }
}

// A line that isn't marked has just the times that the aligner gave, and was sure of.
spec fn marks_every_guess(lines: [TimedLine], timings: [Timing?]) -> Bool {
  every i, line in lines {
    if line.review is none {
      timings.get(i) is some(some(timing))
        and timing.heard.confidence >= 60
        and line.start_ms == timing.heard.span.start
        and line.end_ms == timing.heard.span.end
    }
  }
}

// A line has the reason that the review gave it, and is called estimated just if it wasn't timed.
// Otherwise it has the board's times, even if it's marked.
spec fn reports_faithfully(lines: [TimedLine], doubts: [Doubt?], timings: [Timing?]) -> Bool {
  lines.size == doubts.size and lines.size == timings.size and every i, line in lines {
    line.review == doubts[i]
      and (line.source == :estimated) == (timings[i] is none)
      and (line.source == :anchor) == (timings[i] is some(timing) and timing.is_anchor)
      and if timings[i] is some(timing) {
        line.start_ms == timing.heard.span.start and line.end_ms == timing.heard.span.end
      }
  }
}

// The passage is a run of marked lines, with their times, and with their reasons and no others.
spec fn Passage.sums_up(self, lines: [TimedLine]) -> Bool {
  1 <= @first_line <= @last_line <= lines.size
    and @start_ms == lines[@first_line - 1].start_ms
    and @end_ms == lines[@last_line - 1].end_ms
    and (every i in @first_line - 1..@last_line {
      lines[i].review is some(doubt) and @reasons.has(doubt)
    })
    and every reason in @reasons {
      any i in @first_line - 1..@last_line { lines[i].review == reason }
    }
}

// Every marked line is in a passage. The passages are in order, with an unmarked line between each
// two.
spec fn are_passages_of(found: [Passage], lines: [TimedLine]) -> Bool {
  (every passage in found { passage.sums_up(lines) })
    and (every i in 1..found.size { found[i - 1].last_line + 1 < found[i].first_line })
    and every i, line in lines {
      line.review is none
        or any passage in found { passage.first_line <= i + 1 <= passage.last_line }
    }
}

fn source_of(slot: Timing?) -> Source {
  timing = slot else return :estimated
  if timing.is_anchor { :anchor } else { :aligned }
}

fn timed_lines(plan: Plan) -> List<TimedLine> {
  claim is_timing_of(result, plan.board.song)
  claim marks_every_guess(result, plan.board.timings)
  claim reports_faithfully(result, review.doubts(plan), plan.board.timings)

  spans = estimate.all_spans(plan.board)
  doubts = review.doubts(plan)
  List.filled_by(spans.size, i => TimedLine {
    text: plan.board.song.lines[i],
    start_ms: spans[i].start,
    end_ms: spans[i].end,
    source: source_of(plan.board.timings[i]),
    review: doubts[i],
  })
}

fn passages(lines: [TimedLine]) -> List<Passage> {
  claim are_passages_of(result, lines)

  var found = List<Passage>()
  for index, line in lines {
    invariant every passage in found { passage.sums_up(lines) and passage.last_line <= index }
    invariant every i in 1..found.size { found[i - 1].last_line + 1 < found[i].first_line }
    invariant every i in 0..index {
      lines[i].review is none
        or any passage in found { passage.first_line <= i + 1 <= passage.last_line }
    }

    doubt = line.review else continue
    if edit found.last() is some(passage) and passage.last_line == index {
      passage.last_line = index + 1
      passage.end_ms = line.end_ms
      passage.reasons.push_unique(doubt)
    } else {
      found.push(Passage {
        first_line: index + 1,
        last_line: index + 1,
        start_ms: line.start_ms,
        end_ms: line.end_ms,
        reasons: [doubt],
      })
    }
  }

  found
}

fn timed_song(plan: Plan) -> TimedSong {
  lines = timed_lines(plan)
  TimedSong {
    title: plan.board.song.title,
    audio: plan.board.song.audio,
    passages_to_review: passages(lines),
    withdrawn_anchors: plan.withdrawn.map(line => line + 1).sorted(),
    lines,
  }
}

// Makes the sheet from each song's plan, however far that has got.
pub fn Sheet.new(album: Album, plans: [Plan]) -> Sheet {
  require plans.size == album.songs.size
  require every i, plan in plans { plan.board.song == album.songs[i] }
  claim result.songs.size == album.songs.size
  claim every i, song in result.songs { is_timing_of(song.lines, album.songs[i]) }
  claim every i, song in result.songs { marks_every_guess(song.lines, plans[i].board.timings) }
  claim every i, song in result.songs {
    reports_faithfully(song.lines, review.doubts(plans[i]), plans[i].board.timings)
  }

  claim result.lists_its_passages()
  claim every i, song in result.songs {
    song.title == album.songs[i].title and song.audio == album.songs[i].audio
  }

  Sheet { title: album.title, songs: plans.map(plan => timed_song(plan)) }
}

pub spec fn Sheet.lists_its_passages(self) -> Bool {
  every song in @songs { are_passages_of(song.passages_to_review, song.lines) }
}

pub spec fn Sheet.has_a_mark(self) -> Bool {
  any song in @songs {
    any line in song.lines { line.review is not none }
  }
}

pub fn Sheet.passage_count(self) -> Int {
  claim if @lists_its_passages() { (result != 0) == @has_a_mark() }

  @songs.sum(song => song.passages_to_review.size)
}

pub fn Sheet.to_json(self) -> Text { json.pretty(json.encode(self)) + "\n" }
