import random
import ./board { Percent, Span }
import ./studio { record, work_through }

fn Plan.anchor_lines(self) -> List<Int> {
  var lines = List<Int>()
  for line, slot in @board.timings {
    if slot is some(timing) and timing.is_anchor { lines.push(line) }
  }

  lines
}

test "the first questions locate a line of each verse, and none of a chorus" {
  var plan = Plan.new(record("VCVC").song)
  expect plan.new_questions().map(question => question.task) == [:locate(0), :locate(8)]
  expect plan.new_questions().is_empty()
}

test "the stretches between the anchors are all asked for at once" {
  recording = record("VCVC")
  var plan = Plan.new(recording.song)
  for question in plan.new_questions() { plan.hear(question, recording.answer(question)) }
  expect plan.new_questions() == [
    Question {
      stretch: Stretch { first: 1, end: 8, window: Span { start: 8000, end: 37_000 } },
      task: :align,
    },
    Question {
      stretch: Stretch { first: 9, end: 16, window: Span { start: 40_000, end: 74_000 } },
      task: :align,
    },
  ]
}

test "every line is timed as it's sung" {
  recording = record(each("", "V", "C", "CC", "VCVC", "CVCCVVC", "CCCCC"))
  expect recording.missed_by(recording.solve()).is_empty()
}

test "a chorus line can be a later anchor, where there's only one chorus to find" {
  recording = record("VCBVCB")
  plan = recording.solve()
  expect plan.anchor_lines() == [0, 1, 5, 9, 12, 13, 17, 21]
  expect recording.missed_by(plan).is_empty()
}

test "a line that can't be located is replaced by another" {
  var recording = record("CVC")
  recording.mishear(4, 0, 59)
  expect recording.solve().anchor_lines() == [5]
}

test "a sighting that contradicts the others is never pinned" {
  var recording = record("VVVV")
  recording.mishear(12, 1, 99)
  plan = recording.solve()
  expect plan.anchor_lines() == [0, 4, 8] and recording.missed_by(plan).is_empty()
}

test "one silent call doesn't hold up the song, and isn't needed afterward" {
  recording = record("VVV")
  var plan = Plan.new(recording.song)
  questions = plan.new_questions()
  for question in questions { plan.hear(question, :silence) }
  expect plan.new_questions().is_empty() and questions.all(question => plan.awaits(question))

  plan.hear(questions[1], recording.answer(questions[1]))
  expect plan.new_questions().size == 2 and not plan.awaits(questions[0])
}

test "a stretch is asked for three times if the answers are impossible" {
  recording = record("CC")
  var asked = 0
  bad = each(Answer.heard([]), :setback(:bad_answer))
  plan = work_through(
    recording.song,
    _ => 0,
    _ => {
      asked += 1
      bad
    },
  )

  expect asked == 3 and recording.missed_by(plan).size == 8
}

test "an anchor is withdrawn when its neighbors can't fit, and the song is mended" {
  var recording = record("VCVCV")
  recording.mishear(8, each(1, 3, 13, 15), 70)
  plan = recording.solve()
  expect plan.withdrawn.keys() == [8] and recording.missed_by(plan).is_empty()
}

test "a wrong anchor that the aligner was sure of costs only one right one" {
  var recording = record("VVVCVCV")
  recording.mishear(16, 10, 99)
  plan = recording.solve()
  expect plan.withdrawn.keys() == [8, 16] and recording.missed_by(plan).is_empty()
}

// Line 8 is heard too early, so the window after it takes in the first chorus as well as its own.
fn confused_recording() -> studio.Recording {
  var recording = record("VCCV")

  // So that the chorus's first line still repeats.
  recording.song.lines[3] = recording.song.lines[4]
  recording.song.lines[8] = "A line of its own, and a long one"
  recording.mishear(8, 2, 70)
  recording
}

test "a chorus that was timed from a wrong anchor is thrown away, in either order of answers" {
  recording = confused_recording()
  var plan = Plan.new(recording.song)
  for question in plan.new_questions() { plan.hear(question, recording.answer(question)) }
  [before, after, _] = plan.new_questions() else panic("three anchors make three stretches")

  if each(true, false) {
    plan.hear(after, recording.answer(after))
    expect plan.board.timings[9]?.heard.span == recording.sung[5]
  }

  plan.hear(before, recording.answer(before))
  plan.hear(after, recording.answer(after))
  expect plan.board.timings[1..12].all(slot => slot is none)
  expect recording.missed_by(recording.solve()).is_empty()
}

test "a line that isn't sung costs a few anchors, and not the song" {
  var recording = record("VVVVVVVV")
  recording.unheard.add(recording.song.lines[14])
  plan = recording.solve()
  expect plan.withdrawn.size == max_misfits and recording.missed_by(plan) == [14]
}

test "a stretch that's refused as a whole is found a line at a time" {
  recording = record("VCVC")
  plan = work_through(
    recording.song,
    _ => 0,
    question => {
      if question.task is :align { :setback(:refused) } else { recording.answer(question) }
    },
  )
  expect recording.missed_by(plan).is_empty() and plan.withdrawn.is_empty()
}

type Section = verse | chorus | bridge
type Form = List<Section> where 1 <= it.size <= 10

fn record_form(form: Form) -> studio.Recording {
  record(form.map(section => section.name[..1].upper_ascii()).join(""))
}

test "whichever line is misheard, and in whatever order the answers come, the song ends up right" (
  form: Form,
  confidence: Percent,
  seed: u64,
) {
  var recording = record_form(form), rng = random.new(seed)
  size = recording.sung.size
  line = rng.below(form.size) * 4
  if form[line / 4] is :verse { recording.mishear(line, rng.below(size), confidence) }

  plan = work_through(recording.song, n => rng.below(n), question => recording.answer(question))
  expect recording.missed_by(plan).is_empty()
}

test "a reworded chorus doesn't cost the song its timings" {
  var recording = record(each("VCVCC", "VCCC"))
  size = recording.sung.size
  for line in [size - 4, size - 3] { recording.reword(line, :end) }
  expect recording.missed_by(recording.solve()).is_empty()
}

// Three choruses in a row are too long to align, and have no line that's safe to divide them at.
test "however its choruses are reworded, a song is timed as it's sung, with no wrong anchor" (
  seed: u64,
) {
  var rng = random.new(seed)
  parts = List.filled_by(1 + rng.below(4), _ => ["V", "VC", "VCC"][rng.below(3)])
  var recording = record("C".repeat(rng.below(3)) + parts.join(""))
  recording.takes_last_place = rng.chance(0.5)
  for line in 0..recording.sung.size {
    if recording.song.lines[line].starts_with("Chorus") and rng.chance(0.3) {
      recording.reword(line, studio.Rewording.all[rng.below(4)])
    }
  }

  plan = work_through(recording.song, n => rng.below(n), question => recording.answer(question))
  expect recording.missed_by(plan).is_empty() and plan.withdrawn.is_empty()
}
