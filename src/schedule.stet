// Decides which of an album's questions goes to the aligner next, and when to ask one again. It's
// told the time, and uses no ports.
import backoff
import ./album { Album }
import ./plan { Answer, Exchange, Plan, Question }

const first_retry_delay = 250ms
const max_retry_delay = 10s

// A song keeps its place in line through this many failed calls in a row.
const forgiven_failures = 2

// `demerits` is how many more than that its song had when the job was queued.
pub data Job { song: Size, question: Question, demerits: Int = 0, failures: Int = 0 }
data Retry { due: MonotonicTime, job: Job }

// `wait` says how long there'll be nothing to ask, unless an answer comes first.
pub type Turn = ask(Job) | wait(Duration)

pub type Schedule {
  plans: List<Plan>,
  failures_in_a_row: List<Int>,  // for each song
  ready: Heap<Job> = Heap(),
  resting: Heap<Retry> = Heap(),
  paused_until: MonotonicTime = MonotonicTime.distant_past(),
}
  // So whatever a plan awaits, it can take in.
  claim every plan in @plans { plan.is_current() }

// Earlier songs go first, so that a short deadline leaves whole songs and not scraps of every one.
// But a song on which the aligner keeps failing goes last, so that it can't starve the others.
fn is_more_urgent(a: Job, b: Job) -> Bool {
  (a.demerits, a.song, a.question.stretch.first) < (b.demerits, b.song, b.question.stretch.first)
}

fn is_due_sooner(a: Retry, b: Retry) -> Bool { a.due < b.due }

pub fn Schedule.new(album: Album) -> Schedule {
  claim result.plans.size == album.songs.size
  claim every i, plan in result.plans {
    plan.board.song == album.songs[i] and plan.history.size == 0
  }

  var plans = List<Plan>(), ready = Heap<Job>()
  for index, song in album.songs {
    invariant plans.size == index

    var plan = Plan.new(song)
    queue(edit ready, index, plan.new_questions(), demerits: 0)
    plans.push(plan)
  }

  Schedule { plans, failures_in_a_row: List.filled(album.songs.size, 0), ready }
}

fn queue(edit ready: Heap<Job>, song: Size, questions: [Question], demerits: Int) {
  for question in questions { ready.push(Job { song, question, demerits }, is_more_urgent) }
}

// Hands out a job, whose answer has to be passed to `report`.
pub fn Schedule.next(edit self, now: MonotonicTime) -> Turn {
  claim identical(@plans, old @plans)
  claim if result is :ask(job) { @plans[job.song].awaits(job.question) }

  if now < @paused_until { return :wait(@paused_until - now) }

  while @resting.peek() is some(retry) and retry.due <= now {
    @ready.push(retry.job, is_more_urgent)
    @resting.pop(is_due_sooner)
  }

  while @ready.pop(is_more_urgent) is some(job) {
    if @plans[job.song].awaits(job.question) { return :ask(job) }
  }

  :wait(if @resting.peek() is some(retry) { retry.due - now } else { forever })
}

pub fn Schedule.report(edit self, job: Job, answer: Answer, now: MonotonicTime) {
  // The answer goes to its own song, along with its own question, and to no other.
  claim @plans.size == (old @plans).size
  claim every song, plan in @plans {
    before = (old @plans)[song]
    if song == job.song {
      plan.board.song == before.board.song
        and plan.history
          == before.history
            + if before.awaits(job.question) {
              [Exchange { question: job.question, answer }]
            } else {
              []
            }
    } else {
      identical(plan, before)
    }
  }

  edit in_a_row = @failures_in_a_row[job.song]
  in_a_row = if answer is :silence { in_a_row + 1 } else { 0 }
  demerits = max(in_a_row - forgiven_failures, 0)

  edit plan = @plans[job.song]
  plan.hear(job.question, answer)
  queue(edit @ready, job.song, plan.new_questions(), demerits)
  if answer is :silence {
    failures = job.failures + 1
    due = now + backoff.delay_after(failures, first_retry_delay, max_retry_delay)
    @resting.push(Retry { due, job: Job { ..job, demerits, failures } }, is_due_sooner)
  }
}

// Hands out nothing before this time.
pub fn Schedule.pause(edit self, until: MonotonicTime) { @paused_until = max(@paused_until, until) }

// Whether no answer would be of any more use, though some may still be on their way.
pub fn Schedule.is_finished(self) -> Bool { @plans.all(plan => plan.is_finished()) }

// Returns each song's plan, as far as it has got.
pub fn Schedule.stop(self) -> List<Plan> {
  claim result.size == @plans.size
  claim every song, plan in result {
    plan.board.song == @plans[song].board.song and plan.history == @plans[song].history
  }

  var stopped = @plans
  for edit plan in stopped { plan.stop() }
  stopped
}
