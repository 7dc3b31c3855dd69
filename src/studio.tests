// Made-up recordings whose true times are known, and an aligner that listens to them.
import ./album { Line, Song }
import ./board { Heard, Percent, Span }
import ./plan { Answer, Plan, Question }

pub data Recording {
  song: Song,
  sung: List<Span>,

  // Where the aligner wrongly hears a line, if it's asked for that line alone.
  decoys: Map<Text, Heard> = Map(),

  // Lines that are on the sheet, but that the aligner can't find.
  unheard: Set<Text> = Set(),
}

// Each letter of the form is a section of four lines. "C" is the chorus, "B" the bridge, and each
// "V" a new verse. After an intro of 5 s, a line begins every 4 s and lasts for 3 s.
pub fn record(form: Str) -> Recording {
  var lines = List<Line>(), sung = List<Span>()
  for section, kind in form.bytes {
    for part in 0..4 {
      sung.push(Span { start: 5000 + lines.size * 4000, end: 8000 + lines.size * 4000 })
      lines.push(match kind {
        'C' => "Chorus, part {part}"
        'B' => "Bridge, part {part}"
        else => "Verse {section.zero_pad(3)}, part {part}"
      })
    }
  }

  song = Song { title: form, audio: "{form}.wav", duration_ms: 10_000 + lines.size * 4000, lines }
  Recording { song, sung }
}

// Makes the aligner mistake what's sung at line `place` for `line`.
pub fn Recording.mishear(edit self, line: Size, place: Size, confidence: Percent) {
  @decoys[@song.lines[line]] = Heard { span: @sung[place], confidence }
}

fn is_inside(span: Span, window: Span) -> Bool {
  window.start <= span.start and span.end <= window.end
}

// Takes the first place where each line is sung, so it confuses choruses if the window lets it.
pub fn Recording.listen(self, lines: [Text], window: Span) -> List<Heard>? {
  if lines is [only] and @decoys.get(only) is some(decoy) and is_inside(decoy.span, window) {
    return [decoy]
  }

  var heard = List<Heard>()
  for place, span in @sung {
    wanted = lines.get(heard.size) else break
    if is_inside(span, window) and @song.lines[place] == wanted and not @unheard.has(wanted) {
      heard.push(Heard { span, confidence: 90 })
    }
  }

  if heard.size == lines.size { heard } else { none }
}

pub fn Recording.answer(self, question: Question) -> Answer {
  heard = @listen(question.lines(@song), question.stretch.window) else return :setback(:no_fit)
  :heard(heard)
}

// Answers a plan's questions until there are none. `pick` chooses among that many open questions,
// and one that gets silence isn't asked again.
pub fn work_through(song: Song, pick: fn(Size) -> Int, answer: fn(Question) -> Answer) -> Plan {
  var plan = Plan.new(song), open = plan.new_questions()
  while not open.is_empty() {
    question = open.remove(pick(open.size))
    plan.hear(question, answer(question))
    open.append(plan.new_questions())
  }

  plan
}

pub fn Recording.solve(self) -> Plan { work_through(@song, _ => 0, question => @answer(question)) }

// The lines that aren't timed as they're sung.
pub fn Recording.missed_by(self, plan: Plan) -> List<Int> {
  var missed = List<Int>()
  for line, span in @sung {
    if plan.board.timings[line]?.heard.span != span { missed.push(line) }
  }

  missed
}
