fn album_with(duration_ms: Str, lines: Str) -> Text {
  song = `{"title":"Tide","audio":"tide.wav","duration_ms":` + duration_ms + `,"lines":` + lines
  `{"title":"Harbor","songs":[` + song + "}]}"
}

fn refusal(contents: Str) -> Text {
  _ = parse(contents) catch e { return "{e}" }
  "accepted"
}

test "lines are read exactly as they're written" {
  album = parse(album_with("9000", `["  Oh, \"salt\"\t", "Café ♪"]`))
  expect album.songs[0].lines == ["  Oh, \"salt\"\t", "Café ♪"]
  expect album.songs[0].duration_ms == 9000
}

test "an instrumental has no lines" {
  expect parse(album_with("0", "[]")).songs[0].lines.is_empty()
}

test "a song that can't be timed is refused, with the place and the reason" {
  expect refusal(album_with("9000", `["a", " "]`))
    == `"songs[0].lines[1]": is blank, so it can't be timed`
  expect refusal(album_with("1", `["a", "b"]`))
    == `"songs[0]": is too short to give each line a millisecond`
  expect refusal(album_with(each("-1", "1.5", "9007199254740992"), "[]"))
    .contains("songs[0].duration_ms")
}

test "half of an emoji is refused, since its line couldn't come back as it was written" {
  expect refusal(album_with("9000", `["Love me \ud83d"]`))
    == "it has half of a surrogate pair, which isn't Unicode"
  expect parse(album_with("9000", `["\ud83d\ude00"]`)).songs[0].lines == ["😀"]
}
