// Puts an album's questions to the aligner, several at a time, until they run out or time does.
import system
import tasks
import ./album { Album }
import ./aligner { Aligner, Query }
import ./plan { Plan }
import ./schedule { Job, Schedule }

// No other task runs during one of these methods, so each answer is taken in as a whole.
shared port Jobs = Schedule { next, report, pause, is_finished, stop }
shared port Warnings = Set<Text> { add }

const answered = tasks.Notify.new()

// Returns each song's plan, as far as it got by the deadline or a cancel.
pub fn time_album(
  album: Album,
  aligner: Aligner,
  max_calls: Int,
  due: MonotonicTime,
) -> List<Plan> {
  claim never uses Jobs.report except [do_job]

  with Jobs = Schedule.new(album), Warnings = Set<Text>() {
    // A call may still be open for a stretch whose anchor was withdrawn. Nobody waits for it.
    tasks.limit_waits(
      due - Clock.monotonic(),
      () => tasks.cancel_when(
        () => { _ = answered.wait_until(forever, () => Jobs.is_finished()) },
        () => tasks.workers(max_tasks: max_calls, wait_for_job, job => do_job(album, aligner, job)),
      ),
    )

    Jobs.stop()
  }
}

fn wait_for_job() -> tasks.Next<Job> {
  while tasks.may_wait() {
    match Jobs.next(Clock.monotonic()) {
      :ask(job) => return :ok(job)
      :wait(delay) => _ = answered.wait(delay)
    }
  }

  :done
}

fn do_job(album: Album, aligner: Aligner, job: Job) {
  // The aligner is asked this job's question about this job's song, and its answer is reported
  // unchanged, for the same job.
  claim before Aligner.ask(_, query) { query.asks(album.songs[job.song], job.question) }
  claim before Jobs.report(reported, answer, _) {
    reported == job and any Aligner.ask(_, _) returned reply { answer == reply.answer }
  }

  claim after Aligner.ask(_, _) returned reply { reply.answer is :silence or Jobs.report called }

  reply = aligner.ask(Query.new(album.songs[job.song], job.question))

  // A call that was ended from this side says nothing about the aligner.
  if reply.answer is :silence and tasks.is_canceled() { return }

  now = Clock.monotonic()
  Jobs.pause(now + reply.pause)
  Jobs.report(job, reply.answer, now)
  answered.wake_all()

  // Each kind of trouble is only mentioned once.
  if reply.trouble is some(trouble) and Warnings.add(trouble) {
    Log.line("pin-lyrics: trouble with the aligner: {system.unquoted_line(trouble)}")
  }
}
