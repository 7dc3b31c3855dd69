// pin-lyrics ALBUM
//
// Times an album's lyrics through the aligner at ALIGNER_URL, and delivers them as JSON.
import cli
import client
import error
import io
import settings
import sockets
import ./album { Album }
import ./aligner { Aligner }
import ./runner
import ./sheet { Sheet }

// Times an album's lyrics through the aligner at ALIGNER_URL.
data Options {
  album: cli.File,
  out: cli.File?,                 // save the timed lyrics here, and don't print them
  deadline: TimeLimit = 5m,       // deliver after this long, whatever is left
  call_timeout: TimeLimit = 20s,  // give each call to the aligner this long
  jobs: JobCount = 8,             // have at most N calls open at once
}

Options is cli.Cli { album as "ALBUM", out as "-o --out", jobs as "-j --jobs" }

type TimeLimit = Duration where it > 0s, "must be more than 0s"
type JobCount = Int where it >= 1

table Outcome     | exit_code: u8 {
  all_trusted     | 0
  needs_review    | 1
  could_not_start | 2
  not_delivered   | 3
}

fn report(outcome: Outcome, message: LogLine) -> u8 {
  io.report(outcome.exit_code, "pin-lyrics: {message}")
}

fn read_album(file: cli.File) -> Album { album.parse(io.read(file.path())) }

fn configured_aligner(timeout: Duration) -> Aligner {
  url = settings.url("ALIGNER_URL") else fail error.other("ALIGNER_URL isn't set")
  Aligner.new(url, timeout)
}

fn check_output(out: cli.File, album_file: cli.File) {
  if io.is_same_file(out.path(), album_file.path()) { fail error.other("it's the album") }
}

fn deliver(sheet: Sheet, out: cli.File?) -> u8 {
  proved require sheet.lists_its_passages()

  // Once the lyrics are written, the exit code says whether any line is marked.
  claim if io.save_or_print returned _ {
    result == if sheet.has_a_mark() { 1 } else { 0 }
  } else {
    result == 3
  }

  contents = sheet.to_json()
  io.save_or_print(out?.path(), add => add(contents)) catch e {
    // The aligner's work took time, so it's printed rather than thrown away.
    if out is not none {
      io.write_stdout(contents) catch _ {
        return report(:not_delivered, "the output was lost: {e}")
      }

      return report(:not_delivered, "can't save the lyrics, so they were printed: {e}")
    }

    return report(:not_delivered, "the output was lost: {e}")
  }

  count = sheet.passage_count()
  if count == 0 { return Outcome.all_trusted.exit_code }
  report(:needs_review, "passages that need a human ear: {count}")
}

fn run(options: Options) -> u8 {
  claim before deliver(sheet, _) {
    any Sheet.new(_, _) returned made { sheet == made }
  }

  claim if deliver called {
    any deliver(_, _) returned code { result == code }
  } else {
    result == 2
  }

  due = Clock.monotonic() + options.deadline
  record = read_album(options.album) catch e {
    return report(:could_not_start, "can't read the album: {e}")
  }

  service = configured_aligner(options.call_timeout) catch e {
    return report(:could_not_start, "{e}")
  }

  if options.out is some(out) {
    check_output(out, options.album) catch e {
      return report(:could_not_start, "can't use --out: {e}")
    }
  }

  // A signal brings the deadline forward.
  (exit_code, received) = sockets.until_signal([:int, :term, :hup], 5s, () => {
    plans = runner.time_album(record, service, options.jobs, due)
    as_cleanup(() => deliver(Sheet.new(record, plans), options.out))
  })

  // Ending by the signal would hide that the lyrics weren't delivered.
  if received is some(signal) and exit_code != Outcome.not_delivered.exit_code {
    Signals.exit_with_signal(signal)
  }

  exit_code
}

fn main() -> u8 {
  claim every run(_) returned code { result == code }

  options = cli.read<Options>("pin-lyrics") catch e { return cli.report(e) }

  // The runner reports failed calls itself, without a line for each retry.
  with Http = client.new_pool(quiet: true) { run(options) }
}
