import random
import ./board { Heard, Span }
import ./plan { Answer, Question }
import ./studio { Misfit, Recording, Rewording, record, work_through }

fn sheet_of(plan: Plan) -> Sheet {
  Sheet.new(Album { title: "Harbor", songs: [plan.board.song] }, [plan])
}

test "the sheet has each line, and lines that were found one at a time share their doubts" {
  var recording = record("VV")
  for line in [1, 7] { recording.unheard.add(recording.song.lines[line]) }

  song = sheet_of(recording.solve()).songs[0]
  expect song.lines[3] == TimedLine {
    text: recording.song.lines[3],
    start_ms: 17_000,
    end_ms: 20_000,
    source: :anchor,
    review: :unconfirmed,
  }

  expect song.lines[7] == TimedLine {
    text: recording.song.lines[7],
    start_ms: 32_000,
    end_ms: 42_000,
    source: :estimated,
    review: :no_fit,
  }

  expect song.passages_to_review == [
    Passage {
      first_line: 1,
      last_line: 8,
      start_ms: 5000,
      end_ms: 42_000,
      reasons: [:unconfirmed, :no_fit],
    },
  ]
  expect song.withdrawn_anchors == [1, 5, 6, 7]
}

test "there's a passage for each run of marked lines" {
  recording = record("VVV")
  plan = work_through(
    recording.song,
    _ => 0,
    question => if question.stretch.first is 1 | 9 { :silence } else { recording.answer(question) },
  )

  song = sheet_of(plan).songs[0]
  expect song.lines[5] == TimedLine {
    text: recording.song.lines[5],
    start_ms: 25_000,
    end_ms: 28_000,
    source: :aligned,
    review: none,
  }

  reasons: List<Doubt> = [:unconfirmed, :out_of_time]
  expect song.passages_to_review == [
    Passage { first_line: 1, last_line: 5, start_ms: 5000, end_ms: 24_000, reasons },
    Passage { first_line: 9, last_line: 12, start_ms: 37_000, end_ms: 58_000, reasons },
  ]
}

// The proofs stop at the Sheet, and reading it back as one wouldn't notice a renamed field.
test "the JSON has the names that README.md gives" {
  song = Song { title: "Tide", audio: "tide.wav", duration_ms: 900, lines: ["Hold \"on\""] }
  written = sheet_of(Plan.new(song)).to_json()
  expect written.lines().map(line => Text(line.trim())).join("").replace(": ", ":")
    == `{"title":"Harbor","songs":[{"title":"Tide","audio":"tide.wav","lines":[{`
      + `"text":"Hold \"on\"","start_ms":0,"end_ms":900,"source":"estimated","review":"out_of_time"`
      + `}],"passages_to_review":[{`
      + `"first_line":1,"last_line":1,"start_ms":0,"end_ms":900,"reasons":["out_of_time"]`
      + `}],"withdrawn_anchors":[]}]}`
}

// Half of these answers are right. The others are any of the ways to be wrong.
fn wild_answer(recording: Recording, question: Question, edit rng: random.Rng) -> Answer {
  if rng.chance(0.5) { return recording.answer(question) }
  if rng.chance(0.4) {
    answers: List<Answer> = [:silence, :setback(:no_fit), :setback(:bad_answer), :setback(:refused)]
    return answers[rng.below(answers.size)]
  }

  var heard = List<Heard>(), start = max(question.stretch.window.start + rng.between(-2, 9000), 0)
  for _ in question.lines(recording.song) {
    end = start + rng.between(1, 4000)
    heard.push(Heard { span: Span { start, end }, confidence: rng.between(40, 100) })
    start = max(end + rng.between(-2, 20), 0)
  }

  :heard(heard)
}

test "whatever the aligner answers, the questions come to an end and the rules hold" (seed: u64) {
  var rng = random.new(seed), order = random.new(seed +% 1)
  recording = record(List.filled_by(rng.below(9), _ => ["V", "C", "B"][rng.below(3)]).join(""))
  plan = work_through(
    recording.song,
    n => order.below(n),
    question => wild_answer(recording, question, edit rng),
  )

  song = sheet_of(plan).songs[0]
  expect song.lines.map(line => line.text) == recording.song.lines.map(line => Text(line))

  var reached = 0
  for index, line in song.lines {
    expect reached <= line.start_ms < line.end_ms <= recording.song.duration_ms
    reached = line.end_ms

    is_listed =
      song.passages_to_review.any(passage => passage.first_line <= index + 1 <= passage.last_line)
    expect is_listed == (line.review is not none)
    expect is_listed or line.source != :estimated
  }
}

test "if lines are misheard and time runs out, an unmarked line is still right" (seed: u64) {
  var rng = random.new(seed), order = random.new(seed +% 1)
  var recording =
    record(List.filled_by(1 + rng.below(9), _ => ["V", "C", "B"][rng.below(3)]).join(""))
  verse_lines = List
    .filled_by(recording.sung.size, line => line)
    .filter(line => recording.song.lines[line].starts_with("Verse"))
  if rng.choice(verse_lines) is some(line) {
    recording.mishear(line, rng.below(recording.sung.size), rng.between(50, 100))
  }

  plan = work_through(
    recording.song,
    n => order.below(n),
    question => {
      if rng.chance(0.2) { :silence } else { recording.answer(question) }
    },
  )
  for index, line in sheet_of(plan).songs[0].lines {
    expect line.review is not none or line.start_ms == recording.sung[index].start
  }
}

// Some chorus lines are reworded. Up to three pairs of lines side by side are misheard side
// by side, so that they agree.
fn treacherous_recording(edit rng: random.Rng) -> Recording {
  var recording =
    record(List.filled_by(2 + rng.below(8), _ => ["V", "C", "C", "B"][rng.below(4)]).join(""))
  size = recording.sung.size
  recording.on_misfit = Misfit.all[rng.below(3)]
  recording.takes_last_place = rng.chance(0.5)

  for line in 0..size {
    if recording.song.lines[line].starts_with("Chorus") and rng.chance(0.15) {
      recording.reword(line, Rewording.all[rng.below(4)])
    }
  }

  for _ in 0..rng.below(4) {
    line = rng.below(size - 1)
    place = (line + 4 * rng.between(-2, 2) + rng.between(-1, 1)).clamp(0, size - 2)
    for i in 0..2 { recording.mishear(line + i, place + i, rng.between(60, 100)) }
  }

  recording
}

test "whatever is misheard, reworded or squeezed in, an unmarked line is right" (seed: u64) {
  var rng = random.new(seed), order = random.new(seed +% 1)
  for _ in 0..20 {
    recording = treacherous_recording(edit rng)
    chance_of_silence = [0.0, 0.2][rng.below(2)]
    var plan = work_through(
      recording.song,
      n => order.below(n),
      question => if rng.chance(chance_of_silence) { :silence } else { recording.answer(question) },
    )
    plan.stop()

    for index, line in sheet_of(plan).songs[0].lines {
      expect line.review is not none
        or Span { start: line.start_ms, end: line.end_ms } == recording.sung[index]
    }
  }
}
