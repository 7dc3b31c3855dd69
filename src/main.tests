// These tests run the real main against a fake aligner, on a simulated network and clock.
import json
import server/scenarios {
  Behavior, CommandResult, FakeResponse, PeerRequest, Peers, peer_address, read_file, run_command,
  set_peer, set_peer_behavior, start_command, wait,
}
import ./aligner { Query }
import ./board { Heard, Span }
import ./sheet { TimedSong }
import ./studio { Recording, record }

with scenarios

// The second song has a line that's heard too early, so an anchor has to be withdrawn.
fn recordings() -> List<Recording> {
  var misheard = record("VCVCV")
  misheard.mishear(8, 3, 70)
  [record("VCBVCB"), misheard, record("")]
}

// Each call takes a second, and any that `stalls` takes an hour. `calls` has when each one began.
shared type FakeAligner { calls: List<Moment> = [], stalls: fn(Query) -> Bool = never_stalls }

fn never_stalls(_query: Query) -> Bool { false }

FakeAligner is Peers {
  fn respond(edit self, request: PeerRequest) -> FakeResponse {
    expect request.route == ["POST", "align"]
    if request.header("authorization") != "Bearer placeholder" {
      return FakeResponse { status: 401 }
    }

    @calls.push(request.at)
    query = json.try_decode<Query>(request.body) else panic("the query is malformed")
    recording = recordings().first_where(known => known.song.audio == query.audio)
      else return FakeResponse { status: 404 }

    // No line that repeats is looked for in the whole song.
    if query.lines is [line] and query.to_ms - query.from_ms == recording.song.duration_ms {
      expect recording.song.lines.count(other => other == line) == 1
    }

    heard = recording.listen(query.lines, Span { start: query.from_ms, end: query.to_ms })
    FakeResponse { body: body_for(heard), delay_ms: if @stalls(query) { 3_600_000 } else { 1000 } }
  }
}

with Peers = FakeAligner {}

fn body_for(heard: List<Heard>?) -> Text {
  lines = heard else return `{"fits":false}`
  items = lines.map(
    line => json.object()
      .put("start_ms", line.span.start)
      .put("end_ms", line.span.end)
      .put("confidence", line.confidence)
      .finish()
  )
  `{"fits":true,"lines":[` + items.join(",") + "]}"
}

fn with_album(story: fn()) {
  contents = json.encode(Album { title: "Harbor", songs: recordings().map(known => known.song) })
  variables: [Str] = ["ALIGNER_URL={peer_address("aligner")}", "ALIGNER_TOKEN=placeholder"]
  files: [(Str, [u8])] = [("album.json", contents), ("bad.json", "[]")]
  scenarios.run(main, autostart: false, settings: variables, files: files, story)
}

// Reads a sheet, and checks what has to hold of every one.
fn checked_songs(output: Str) -> List<TimedSong> {
  delivered = json.try_decode<Sheet>(output) else panic("there's no sheet")
  expect delivered.songs.size == recordings().size
  for index, recording in recordings() {
    lines = delivered.songs[index].lines
    expect lines.map(line => line.text) == recording.song.lines.map(line => Text(line))
    for i, line in lines {
      expect line.start_ms < line.end_ms and (i == 0 or lines[i - 1].end_ms <= line.start_ms)
      expect line.review is not none
        or Span { start: line.start_ms, end: line.end_ms } == recording.sung[i]
    }
  }

  delivered.songs
}

fn timed_command(arguments: Str) -> (CommandResult, Duration) {
  began = Clock.monotonic()
  result = run_command(arguments)
  (result, Clock.monotonic() - began)
}

test "every line is timed as it's sung, though one anchor was wrong" {
  with_album(() => {
    result = run_command("album.json")
    expect result.exit_code == 0 and result.stderr == ""

    songs = checked_songs(result.stdout)
    expect songs.all(song => song.lines.all(line => line.review is none))
    expect songs.map(song => song.withdrawn_anchors) == [[], [9], []]
  })
}

test "calls are made side by side, but no more than --jobs at once" {
  with_album(() => {
    jobs = each(1, 3)
    expect run_command("album.json --jobs {jobs}").exit_code == 0

    calls = Peers.calls
    expect calls.map(call => calls.count(other => other <= call < other + 1s)).max() == jobs
  })
}

test "at the deadline it delivers what it has, and marks the rest" {
  with_album(() => {
    (result, took) = timed_command("album.json --jobs 1 --deadline 15s")
    expect result.exit_code == 1 and 15s <= took < 15.5s
    expect result.stderr == "pin-lyrics: passages that need a human ear: 1\n"

    songs = checked_songs(result.stdout)
    expect songs[0].passages_to_review.is_empty()
    expect songs[1].passages_to_review[0].reasons.has(:out_of_time)
  })
}

test "an aligner that never helps can't hold up the delivery" {
  with_album(() => {
    set_peer("aligner", each(:stall, :down, :drop, :status(500)))
    (result, took) = timed_command("album.json --deadline 30s")
    expect result.exit_code == 1 and 30s <= took < 30.5s
    expect result.stderr.count("trouble with the aligner") == 1
    expect checked_songs(result.stdout)
      .all(song => song.lines.all(line => line.review == :out_of_time))
  })
}

test "it outlasts an outage" {
  with_album(() => {
    set_peer("aligner", :down)
    process = start_command("album.json")
    wait(1m)
    set_peer("aligner", :ok)
    expect process.wait_for_exit(30s) == 0
    _ = checked_songs(process.stdout())
  })
}

test "it stays away for as long as Retry-After asks" {
  with_album(() => {
    set_peer_behavior("aligner", Behavior {
      response: :status(429),
      headers: [("retry-after", "40")],
    })

    process = start_command("album.json")
    wait(1s)
    set_peer("aligner", :ok)
    wait(38s)
    expect Peers.calls.is_empty()
    expect process.wait_for_exit(30s) == 0
  })
}

test "a refused token ends the run early, and says so" {
  with_album(() => {
    (result, took) = timed_command("ALIGNER_TOKEN=wrong album.json")
    expect result.exit_code == 1 and took < 10s and result.stderr.contains("status 401")
    expect checked_songs(result.stdout).all(song => song.lines.all(line => line.review == :refused))
  })
}

fn is_first_song(query: Query) -> Bool { query.audio == "VCBVCB.wav" }

test "a song that hangs doesn't spoil the others"
    with Peers = FakeAligner { stalls: is_first_song } {
  with_album(() => {
    result = run_command("album.json --jobs 2 --deadline 1m --call-timeout 5s")
    expect checked_songs(result.stdout).map(song => song.passages_to_review.size) == [1, 0, 0]
  })
}

// The wrong anchor ends at 20 s.
fn follows_wrong_anchor(query: Query) -> Bool { query.from_ms == 20_000 }

test "it doesn't wait for a call whose anchor was withdrawn"
    with Peers = FakeAligner { stalls: follows_wrong_anchor } {
  with_album(() => {
    (result, took) = timed_command("album.json --call-timeout 2m")
    expect result.exit_code == 0 and took < 15s
  })
}

test "whatever fails, a sound sheet comes on time, unless the machine itself failed" {
  with_album(() => {
    (result, took) = simulate(() => timed_command("album.json --deadline 1m"))
    match result.exit_code {
      2 => expect result.stderr.contains("can't read the album")
      3 => expect result.stderr.contains("the output was lost")
      137 => {}  // The simulation killed it.
      // SIGTERM may come before the album has been read, when there's nothing to deliver.
      143 => if not Peers.calls.is_empty() { _ = checked_songs(result.stdout) }
      else => {
        expect result.exit_code <= 1 and took < 61s
        _ = checked_songs(result.stdout)
      }
    }
  })
}

test "a flaky aligner is asked until every line is timed" {
  with_album(() => {
    set_peer("aligner", :flaky(30))
    result = simulate(only: [], () => run_command("album.json --deadline 30m"))
    expect result.exit_code == 0
    _ = checked_songs(result.stdout)
  })
}

test "a bad album, option or setting is refused before any call" {
  with_album(() => {
    expect run_command("x") == CommandResult {
      exit_code: 2,
      stderr: "pin-lyrics: can't read the album: \"x\": no such file or folder\n",
    }

    for arguments in [
      "bad.json",
      "album.json -j 0",
      "album.json --deadline 0s",
      "ALIGNER_URL= album.json",
    ] {
      expect run_command(arguments).exit_code == 2
    }

    expect Peers.calls.is_empty()
  })
}

test "--out saves the sheet, and never over the album" {
  with_album(() => {
    expect run_command("album.json -o timed.json") == CommandResult {}
    _ = checked_songs(read_file("timed.json") else "")

    before = read_file("album.json")
    expect run_command("album.json -o ./album.json")
      == CommandResult { exit_code: 2, stderr: "pin-lyrics: can't use --out: it's the album\n" }
    expect read_file("album.json") == before
  })
}

test "a sheet that can't be saved is printed" {
  with_album(() => {
    result = run_command("album.json -o missing/timed.json")
    expect result.exit_code == 3 and result.stderr.contains("so they were printed")
    _ = checked_songs(result.stdout)
  })
}

test "Ctrl-C delivers what's been found so far" {
  with_album(() => {
    process = start_command("album.json --jobs 1 -o timed.json")
    wait(15s)
    process.signal(:int)
    expect process.wait_for_exit(1s) == 130

    songs = checked_songs(read_file("timed.json") else "")
    expect songs.map(song => song.passages_to_review.size) == [0, 1, 0]
  })
}

test "a failure to deliver isn't hidden by the signal that asked for it" {
  with_album(() => {
    process = start_command("album.json -o missing/timed.json")
    wait(1s)
    process.signal(:term)
    expect process.wait_for_exit(1s) == 3
  })
}

test "a reader that goes away isn't taken for a delivery" {
  with_album(() => {
    process = start_command("album.json")
    process.close_output()
    expect process.wait_for_exit(1m) == 3
  })
}
