// Made-up recordings whose true times are known, and an aligner that listens to them.
import random
import ./album { Line, Song }
import ./board { Heard, Percent, Span }
import ./plan { Answer, Plan, Question }

pub data Recording {
  song: Song,
  sung: List<Span>,

  // Where the aligner wrongly hears a line, if it's asked for that line alone.
  decoys: Map<Text, Heard> = Map(),

  // Lines that are on the sheet, but that the aligner can't find.
  unheard: Set<Text> = Set(),

  // For a line with a word changed, the line that the aligner can't tell it from.
  originals: Map<Text, Text> = Map(),

  on_misfit: Misfit = :says_so,
  takes_last_place: Bool = false,
}

// What the aligner does with lines that don't fit. It gives a squeezed line a low confidence.
pub type Misfit = says_so | squeezes_all | squeezes_the_rest

// Letters that no other seed gives, so that one line doesn't nearly repeat the next.
fn made_up_words(seed: Size, size: Size) -> Text {
  var rng = random.new(u64(seed)), letters = ""
  for _ in 0..size { letters.push_char(Char(u8('a' + rng.below(26)))) }
  letters
}

// Each letter of the form is a section of four lines. "C" is the chorus, "B" the bridge, and each
// "V" a new verse. After an intro of 5 s, a line begins every 4 s and lasts for 3 s.
pub fn record(form: Str) -> Recording {
  var lines = List<Line>(), sung = List<Span>()
  for kind in form.bytes {
    for part in 0..4 {
      number = lines.size.zero_pad(3)
      sung.push(Span { start: 5000 + lines.size * 4000, end: 8000 + lines.size * 4000 })
      lines.push(match kind {
        'C' => "Chorus, part {part}, {made_up_words(1000 + part, 12)}"
        'B' => "Bridge, part {part}, {made_up_words(2000 + part, 12)}"
        else => "Verse {number}, {made_up_words(lines.size, 16)}"
      })
    }
  }

  song = Song { title: form, audio: "{form}.wav", duration_ms: 10_000 + lines.size * 4000, lines }
  Recording { song, sung }
}

// Makes the aligner mistake what's sung at line `place` for `line`.
pub fn Recording.mishear(edit self, line: Size, place: Size, confidence: Percent) {
  @decoys[@song.lines[line]] = Heard { span: @sung[place], confidence }
}

pub type Rewording = middle | start | end | both_ends

// Changes a chorus's line, so that it no longer repeats but still sounds like the others.
pub fn Recording.reword(edit self, line: Size, place: Rewording) {
  original = Text(@song.lines[line])
  changed = match place {
    :middle => original.replace("part", "piece {line}")
    :start => "{line}, oh, {original}"
    :end => "{original}, yeah {line}"
    :both_ends => "{line}, oh, {original}, no {line}"
  }

  @originals[changed] = original
  @song.lines[line] = changed
}

fn Recording.sound_of(self, line: Str) -> Text { @originals.get(line) else Text(line) }

fn is_inside(span: Span, window: Span) -> Bool {
  window.start <= span.start and span.end <= window.end
}

// Takes the first place where each line is sung, or the last, so it confuses choruses if the window
// lets it. It stops at a line that it can't find.
fn Recording.follow(self, lines: [Text], window: Span) -> List<Heard> {
  var heard = List<Heard>()
  for step in 0..@sung.size {
    if heard.size == lines.size { break }
    (place, wanted) = if @takes_last_place {
      (@sung.size - 1 - step, lines[lines.size - 1 - heard.size])
    } else {
      (step, lines[heard.size])
    }

    if is_inside(@sung[place], window)
        and @sound_of(@song.lines[place]) == @sound_of(wanted)
        and not @unheard.has(wanted) {
      heard.push(Heard { span: @sung[place], confidence: 90 })
    }
  }

  heard.sorted_by(line => line.span.start)
}

fn squeezed(count: Size, start: Int, end: Int) -> List<Heard>? {
  length = (end - start) / count
  if length == 0 { return none }
  List.filled_by(count, i => Heard {
    span: Span { start: start + i * length, end: start + (i + 1) * length },
    confidence: 30,
  })
}

pub fn Recording.listen(self, lines: [Text], window: Span) -> List<Heard>? {
  if lines is [only] and @decoys.get(only) is some(decoy) and is_inside(decoy.span, window) {
    return [decoy]
  }

  heard = @follow(lines, window)
  missing = lines.size - heard.size
  if missing == 0 { return heard }

  match @on_misfit {
    :says_so => none
    :squeezes_all => squeezed(lines.size, window.start, window.end)
    :squeezes_the_rest if @takes_last_place => {
      (try squeezed(missing, window.start, heard.first()?.span.start else window.end)) + heard
    }
    :squeezes_the_rest => {
      heard + (try squeezed(missing, heard.last()?.span.end else window.start, window.end))
    }
  }
}

pub fn Recording.answer(self, question: Question) -> Answer {
  heard = @listen(question.lines(@song), question.stretch.window) else return :setback(:no_fit)
  :heard(heard)
}

// Answers a plan's questions until there are none. `pick` chooses among that many open questions,
// and one that gets silence isn't asked again.
pub fn work_through(song: Song, pick: fn(Size) -> Int, answer: fn(Question) -> Answer) -> Plan {
  var plan = Plan.new(song), open = plan.new_questions()
  while not open.is_empty() {
    question = open.remove(pick(open.size))
    plan.hear(question, answer(question))
    open.append(plan.new_questions())
  }

  plan
}

pub fn Recording.solve(self) -> Plan { work_through(@song, _ => 0, question => @answer(question)) }

// The lines that aren't timed as they're sung.
pub fn Recording.missed_by(self, plan: Plan) -> List<Int> {
  var missed = List<Int>()
  for line, span in @sung {
    if plan.board.timings[line]?.heard.span != span { missed.push(line) }
  }

  missed
}
