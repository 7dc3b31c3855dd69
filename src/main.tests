// These tests run the real main on a simulated machine.
import server/scenarios { CommandResult, run_command }

with scenarios

test "an album is checked before anything else is done" {
  files: [(Str, [u8])] = [("album.json", `{"title":"Harbor","songs":[]}`), ("bad.json", "[]")]
  scenarios.run(main, autostart: false, files: files, () => {
    expect run_command("album.json") == CommandResult { stdout: "0 songs\n" }
    expect run_command("bad.json").exit_code == 2
    expect run_command("x") == CommandResult {
      exit_code: 2,
      stderr: "pin-lyrics: can't read the album: \"x\": no such file or folder\n",
    }
  })
}
