import random
import ./studio { Recording, record }

fn schedule_of(recordings: [Recording]) -> Schedule {
  Schedule.new(Album { title: "Harbor", songs: recordings.map(recording => recording.song) })
}

fn Schedule.take_job(edit self, now: MonotonicTime) -> Job {
  :ask(job) = @next(now) else panic("there's no job")
  job
}

test "an earlier song's stretches go before a later song's anchors" {
  recordings = [record("V"), record("V")]
  var schedule = schedule_of(recordings)
  now = Clock.monotonic()

  var songs = List<Size>()
  while schedule.next(now) is :ask(job) {
    expect not schedule.is_finished()
    songs.push(job.song)
    schedule.report(job, recordings[job.song].answer(job.question), now)
  }

  expect songs == [0, 0, 1, 1] and schedule.is_finished()
}

test "a question that gets silence is asked again, after longer and longer waits" {
  var schedule = schedule_of([record("CC")]), now = Clock.monotonic()
  for delay in [250ms, 500ms, 1s, 2s, 4s, 8s, 10s, 10s] {
    schedule.report(schedule.take_job(now), :silence, now)
    expect schedule.next(now) == :wait(delay)
    now += delay
  }
}

test "a song goes behind the others at its third failure in a row" {
  var schedule = schedule_of([record("V"), record("V")]), now = Clock.monotonic()
  for _ in 0..3 {
    now += 1m
    job = schedule.take_job(now)
    expect job.song == 0
    schedule.report(job, :silence, now)
  }

  expect schedule.take_job(now + 1m).song == 1 and schedule.take_job(now + 1m).song == 0
}

test "a pause holds back every question, and a shorter one doesn't end it" {
  var schedule = schedule_of([record("V")])
  now = Clock.monotonic()
  schedule.pause(now + 30s)
  schedule.pause(now + 1s)
  expect schedule.next(now + 10s) == :wait(20s) and schedule.next(now + 30s) is :ask(_)
}

test "a question that's been overtaken isn't asked" {
  recording = record("VV")
  var schedule = schedule_of([recording])
  now = Clock.monotonic()
  while schedule.next(now) is :ask(job) {
    answer = if job.question.task == :locate(0) {
      Answer.silence
    } else {
      recording.answer(job.question)
    }

    schedule.report(job, answer, now)
  }

  expect schedule.is_finished() and schedule.next(now + 1m) == :wait(forever)
}

test "stopping keeps an anchor whose round wasn't over" {
  recording = record("VV")
  var schedule = schedule_of([recording])
  now = Clock.monotonic()
  job = schedule.take_job(now)
  schedule.report(job, recording.answer(job.question), now)
  expect schedule.stop()[0].board.timings.count(slot => slot is not none) == 1
}

// Makes calls one at a time, until there are none left or it has made `max_calls`.
fn Schedule.run(edit self, max_calls: Int, answer: fn(Job) -> Answer) {
  var now = Clock.monotonic(), calls = 0
  while calls < max_calls and not @is_finished() {
    match @next(now) {
      :wait(delay) => now += delay
      :ask(job) => {
        calls += 1
        now += 1s
        @report(job, answer(job), now)
      }
    }
  }
}

// Returns the lines that aren't timed, when each call about one of the `cursed` lines fails.
fn lost_with(recording: Recording, cursed: [Int]) -> List<Int> {
  var schedule = schedule_of([recording])
  schedule.run(1000, job => {
    lines = job.question.lines(recording.song)
    if cursed.any(line => lines.has(recording.song.lines[line])) {
      :silence
    } else {
      recording.answer(job.question)
    }
  })

  recording.missed_by(schedule.stop()[0])
}

test "a song isn't lost because the aligner always fails on the first line that's sought" {
  expect lost_with(record("CVC"), [4]) == [4]
}

// Each verse keeps a line of its own, since nothing else could tell the choruses around it apart.
test "whichever lines the aligner always fails on, only those are lost" (seed: u64) {
  var rng = random.new(seed)
  parts = List.filled_by(1 + rng.below(3), _ => ["V", "VC", "VCB"][rng.below(3)])
  recording = record("C".repeat(rng.below(2)) + parts.join(""))

  var verse_lines = List
    .filled_by(recording.sung.size, line => line)
    .filter(line => recording.song.lines[line].starts_with("Verse"))
  rng.shuffle(edit verse_lines)
  cursed = verse_lines.first_items(rng.below(4)).sorted()
  expect lost_with(recording, cursed) == cursed
}

// Returns how many songs have some of their lines timed, but not all.
fn Schedule.scrap_count(self) -> Int {
  @stop().count(plan => {
    timings = plan.board.timings
    timings.any(slot => slot is none) and timings.any(slot => slot is not none)
  })
}

test "a short deadline leaves whole songs, though every fourth call fails" {
  recording = record("VCVC")
  var schedule = schedule_of(List.filled(12, recording)), calls = 0
  schedule.run(30, job => {
    calls += 1
    if calls % 4 == 0 { :silence } else { recording.answer(job.question) }
  })

  expect schedule.scrap_count() <= 1
}

// The second song is the one that's begun while a retry waits.
test "whichever calls fail now and then, and whenever it stops, at most two songs are half done" (
  seed: u64,
) {
  var rng = random.new(seed), failures_in_a_row = List.filled(8, 0)
  recordings = List.filled_by(8, _ => record(["V", "VCVC", "VCBVCB", "CC"][rng.below(4)]))
  var schedule = schedule_of(recordings)
  schedule.run(rng.below(80), job => {
    edit failures = failures_in_a_row[job.song]
    failures = if max(failures, job.failures) < 2 and rng.chance(0.3) { failures + 1 } else { 0 }
    if failures > 0 { :silence } else { recordings[job.song].answer(job.question) }
  })

  expect schedule.scrap_count() <= 2
}

test "whenever the aligner starts to fail on a song, it's soon left for the next one" {
  recordings = [record("VCVCV"), record("VCVC")]
  good_calls = each(0..6)
  var schedule = schedule_of(recordings), first_song_calls = 0

  // The first song has six questions at most, and may take two retries. The second has four.
  schedule.run(12, job => {
    if job.song == 0 { first_song_calls += 1 }
    is_failing = job.song == 0 and first_song_calls > good_calls
    if is_failing { :silence } else { recordings[job.song].answer(job.question) }
  })

  expect schedule.stop()[1].is_finished()
}
