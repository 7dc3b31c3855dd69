import ./board { Span }
import ./studio { record, work_through }

fn Plan.anchor_lines(self) -> List<Int> {
  var lines = List<Int>()
  for line, slot in @board.timings {
    if slot is some(timing) and timing.is_anchor { lines.push(line) }
  }

  lines
}

test "the first questions locate a line of each verse, and none of a chorus" {
  var plan = Plan.new(record("VCVC").song)
  expect plan.new_questions().map(question => question.task) == [:locate(0), :locate(8)]
  expect plan.new_questions().is_empty()
}

test "the stretches between the anchors are all asked for at once" {
  recording = record("VCVC")
  var plan = Plan.new(recording.song)
  for question in plan.new_questions() { plan.hear(question, recording.answer(question)) }
  expect plan.new_questions() == [
    Question {
      stretch: Stretch { first: 1, end: 8, window: Span { start: 8000, end: 37_000 } },
      task: :align,
    },
    Question {
      stretch: Stretch { first: 9, end: 16, window: Span { start: 40_000, end: 74_000 } },
      task: :align,
    },
  ]
}

test "every line is timed as it's sung" {
  recording = record(each("", "V", "C", "CC", "VCVC", "CVCCVVC", "CCCCC"))
  expect recording.missed_by(recording.solve()).is_empty()
}

test "a chorus line can be a later anchor, where there's only one chorus to find" {
  recording = record("VCBVCB")
  plan = recording.solve()
  expect plan.anchor_lines() == [0, 1, 5, 9, 12, 13, 17, 21]
  expect recording.missed_by(plan).is_empty()
}

test "a line that can't be located is replaced by another" {
  var recording = record("CVC")
  recording.mishear(4, 0, 59)
  expect recording.solve().anchor_lines() == [5]
}

test "a sighting that contradicts the others is never pinned" {
  var recording = record("VVVV")
  recording.mishear(12, 1, 99)
  plan = recording.solve()
  expect plan.anchor_lines() == [0, 4, 8] and recording.missed_by(plan).is_empty()
}

test "one silent call doesn't hold up the song, and isn't needed afterward" {
  recording = record("VVV")
  var plan = Plan.new(recording.song)
  questions = plan.new_questions()
  for question in questions { plan.hear(question, :silence) }
  expect plan.new_questions().is_empty() and questions.all(question => plan.awaits(question))

  plan.hear(questions[1], recording.answer(questions[1]))
  expect plan.new_questions().size == 2 and not plan.awaits(questions[0])
}

test "a stretch is asked for three times if the answers are impossible" {
  recording = record("CC")
  var asked = 0
  bad = each(Answer.heard([]), :setback(:bad_answer))
  plan = work_through(
    recording.song,
    _ => 0,
    _ => {
      asked += 1
      bad
    },
  )

  expect asked == 3 and recording.missed_by(plan).size == 8
}
