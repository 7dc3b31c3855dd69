// Decides which of an album's questions goes to the aligner next, and when to ask one again. It's
// told the time, and uses no ports.
import backoff
import ./album { Album }
import ./plan { Answer, Plan, Question }

const first_retry_delay = 250ms
const max_retry_delay = 10s

pub data Job { song: Size, question: Question, failures: Int = 0 }
data Retry { due: MonotonicTime, job: Job }

// `wait` says how long there'll be nothing to ask, unless an answer comes first.
pub type Turn = ask(Job) | wait(Duration)

pub type Schedule {
  plans: List<Plan>,
  ready: Heap<Job> = Heap(),
  resting: Heap<Retry> = Heap(),
  paused_until: MonotonicTime = MonotonicTime.distant_past(),
}

// Earlier songs go first, so that a short deadline leaves whole songs and not scraps of every one.
// Retries go last, so that a song on which the aligner keeps failing can't starve the others.
fn is_more_urgent(a: Job, b: Job) -> Bool {
  (a.failures, a.song, a.question.stretch.first) < (b.failures, b.song, b.question.stretch.first)
}

fn is_due_sooner(a: Retry, b: Retry) -> Bool { a.due < b.due }

pub fn Schedule.new(album: Album) -> Schedule {
  var schedule = Schedule { plans: album.songs.map(song => Plan.new(song)) }
  for song in 0..album.songs.size { schedule.queue_new_questions(song) }
  schedule
}

fn Schedule.queue_new_questions(edit self, song: Size) {
  for question in @plans[song].new_questions() {
    @ready.push(Job { song, question }, is_more_urgent)
  }
}

// Hands out a job, whose answer has to be passed to `report`.
pub fn Schedule.next(edit self, now: MonotonicTime) -> Turn {
  if now < @paused_until { return :wait(@paused_until - now) }

  while @resting.peek() is some(retry) and retry.due <= now {
    @ready.push(retry.job, is_more_urgent)
    @resting.pop(is_due_sooner)
  }

  while @ready.pop(is_more_urgent) is some(job) {
    if @plans[job.song].awaits(job.question) { return :ask(job) }
  }

  :wait(if @resting.peek() is some(retry) { retry.due - now } else { forever })
}

pub fn Schedule.report(edit self, job: Job, answer: Answer, now: MonotonicTime) {
  @plans[job.song].hear(job.question, answer)
  @queue_new_questions(job.song)
  if answer is :silence {
    failures = job.failures + 1
    due = now + backoff.delay_after(failures, first_retry_delay, max_retry_delay)
    @resting.push(Retry { due, job: Job { ..job, failures } }, is_due_sooner)
  }
}

// Hands out nothing before this time.
pub fn Schedule.pause(edit self, until: MonotonicTime) { @paused_until = max(@paused_until, until) }

// Whether no answer would be of any more use, though some may still be on their way.
pub fn Schedule.is_finished(self) -> Bool { @plans.all(plan => plan.is_finished()) }

// Returns each song's plan, as far as it has got.
pub fn Schedule.stop(edit self) -> List<Plan> {
  for edit plan in @plans { plan.stop() }
  @plans
}
