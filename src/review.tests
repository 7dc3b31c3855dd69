import ./board { Heard }
import ./plan { Answer }
import ./studio { record, work_through }

// Lists the lines that are in doubt, as in "3:no_fit".
fn marks(plan: Plan) -> Text {
  var marked = List<Text>()
  for line, slot in doubts(plan) {
    if slot is some(doubt) { marked.push("{line}:{doubt.name}") }
  }

  marked.join(" ")
}

test "a song that went well needs no review, even after a withdrawal" {
  var recording = record("VCVCV")
  if each(true, false) { recording.mishear(8, 3, 70) }
  expect marks(recording.solve()) == ""
}

test "an untimed line says why, and the anchors beside it are unconfirmed" {
  var recording = record("VV")
  recording.unheard.add(recording.song.lines[7])
  expect marks(recording.solve()) == "6:unconfirmed 7:no_fit"
}

test "each way of getting no times has its own reason" {
  (answer, doubt) = each(
    (Answer.silence, Doubt.out_of_time),
    (:setback(:no_fit), :no_fit),
    (:setback(:refused), :refused),
    (:heard([]), :bad_answer),
  )
  expect doubts(work_through(record("VC").song, _ => 0, _ => answer)).all(found => found == doubt)
}

test "a line needs a confidence of 60" {
  recording = record("V")
  (confidence, expected) = each((60, ""), (59, "3:low_confidence"))
  plan = work_through(
    recording.song,
    _ => 0,
    question => {
      if question.task is not :align { return recording.answer(question) }
      :heard([1, 2, 3].map(line => Heard {
        span: recording.sung[line],
        confidence: if line == 3 { confidence } else { 90 },
      }))
    },
  )
  expect marks(plan) == expected
}

test "a long stretch that couldn't be divided isn't trusted" {
  expect marks(record("CC").solve()) == ""
  expect doubts(record("CCC").solve()).all(doubt => doubt == :long_stretch)
}

test "beside an unconfirmed anchor, a chorus is in doubt and a verse isn't" {
  recording = record("VCVC")
  plan = work_through(
    recording.song,
    _ => 0,
    question => {
      if question.stretch.first == 9 { :silence } else { recording.answer(question) }
    },
  )
  expect marks(plan).starts_with(
    "4:unconfirmed 5:unconfirmed 6:unconfirmed 7:unconfirmed 8:unconfirmed 9:out_of_time"
  )
}

// Lines 11 and 12 are heard two sections early, and the lines before them are squeezed in. The
// last seven lines then fit, but not where they're sung.
test "a wrong anchor doesn't confirm the wrong anchor beside it" {
  var recording = record("VCVCC")
  recording.on_misfit = :squeezes_all
  recording.song.lines[11] = "The last line of the verse, and the longest"
  recording.reword(12, :middle)
  recording.mishear(11, 3, 80)
  recording.mishear(12, 4, 80)

  plan = recording.solve()
  expect recording.missed_by(plan).last() == 19
  expect doubts(plan)[10] == :low_confidence
  expect doubts(plan)[11..].all(doubt => doubt == :unconfirmed)
}

test "a chorus's line with a word changed doesn't vouch for the lines after it" {
  var recording = record("VCVCC")
  recording.on_misfit = :squeezes_all
  recording.song.lines[11] = "The last line of the verse, and the longest"
  recording.reword(13, :end)
  recording.mishear(11, 3, 80)

  // Line 13 is only ever found along with others.
  plan = work_through(
    recording.song,
    _ => 0,
    question => if question.task == :locate(13) {
      :setback(:no_fit)
    } else {
      recording.answer(question)
    },
  )
  expect plan.board.timings[13] is some(timing) and not timing.is_anchor
  expect recording.missed_by(plan).last_items(7) == [13, 14, 15, 16, 17, 18, 19]
  expect doubts(plan)[11..].all(doubt => doubt == :unconfirmed)
}

// Lines 16 and 17 are heard a chorus early, and the lines before them can't be found.
test "a chorus's line with words added at both ends is marked if it's in the wrong chorus" {
  var recording = record("VCVCC")
  for line in [16, 17] { recording.reword(line, :both_ends) }

  plan = work_through(
    recording.song,
    _ => 0,
    question => match question.task {
      :locate(line) if line is 0 | 11 | 16 => recording.answer(question)
      :align if question.stretch.first == 17 => recording.answer(question)
      else => :setback(:refused)
    },
  )
  expect plan.board.timings[17]?.heard.span == recording.sung[13]
  expect doubts(plan)[17] == :unconfirmed
}
