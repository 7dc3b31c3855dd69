import ./album { Line, Song }
import ./board { Heard, Percent, Span }

fn chosen_from(lines: [Str], spacing: Size, passed_over: [Size] = []) -> List<Size> {
  song = Song { title: "", audio: "", duration_ms: 100, lines: lines.map(line => Line(line)) }
  board = Board.new(song)
  candidates(board, board.open_stretches()[0], spacing, Set.of(passed_over))
}

test "each group offers its longest distinctive line" {
  lines: [Str] = [
    "salt",
    "the tide goes out",
    "a very long chorus line",
    "A very long chorus line!",
    "rope",
    "anchors",
  ]
  expect chosen_from(lines, 3) == [1, 5]
  expect chosen_from(lines, 3, passed_over: [1]) == [0, 5]
  expect chosen_from(lines, 2) == [1, 5]
  expect chosen_from(lines, 1) == [0, 1, 4, 5]
}

test "a line without words, or that's part of another, isn't distinctive" {
  expect chosen_from(["Hold on", "Hold on to me"], 1) == [1]
  expect chosen_from(["♪"], 1).is_empty()
}

const five_lines = Stretch { first: 0, end: 5, window: Span { start: 0, end: 20 } }

fn seen(line: Size, start: Int, end: Int, confidence: Percent) -> Sighting {
  Sighting { line, heard: Heard { span: Span { start, end }, confidence } }
}

test "two sightings that agree outweigh a surer one that contradicts them" {
  sightings = [seen(4, 5, 7, 99), seen(2, 12, 14, 70), seen(0, 8, 10, 70)]
  expect most_credible(five_lines, sightings).map(sighting => sighting.line) == [0, 2]
}

type Start = Int where 0 <= it <= 20
type Length = Int where 1 <= it <= 3

// Lays the five lines out from the left, giving a millisecond to each that wasn't sighted.
fn can_be_laid_out(sightings: [Sighting]) -> Bool {
  var reached = 0
  for line in 0..5 {
    if sightings.first_where(sighting => sighting.line == line) is some(sighting) {
      if sighting.heard.span.start < reached { return false }
      reached = sighting.heard.span.end
    } else {
      reached += 1
    }
  }

  reached <= 20
}

fn total(sightings: [Sighting]) -> Int { sightings.sum(sighting => sighting.heard.confidence) }

test "no other choice of sightings has more confidence" (drawn: [(Start, Length, Percent); 5]) {
  var sightings = List<Sighting>()
  for line, (start, length, confidence) in drawn {
    sightings.push(seen(line, start, start + length, confidence))
  }

  believed = most_credible(five_lines, sightings)
  expect believed.map(sighting => sighting.line).is_sorted()
  expect can_be_laid_out(believed) and believed.all(sighting => sightings.has(sighting))
  for subset in 0..32 {
    other = sightings.filter(sighting => ((subset >> sighting.line) & 1) == 1)
    expect not can_be_laid_out(other) or total(other) <= total(believed)
  }
}

test "a line that nearly repeats is only offered if nothing else is" {
  lines: [Str] = ["There's a lamp still burning", "Salt", "There's a candle still burning"]
  expect chosen_from(lines, 1) == [1]
  expect chosen_from(lines, 1, passed_over: [1]) == [0, 2]
}

test "a line that's typed in another way the second time still repeats" {
  (first, second) = each(
    ("Don't let me go", "Don´t let me go"),
    ("Don't let me go", "Donʼt let me go"),
    ("Love me", "Love me ❤\u{fe0f}"),
    ("İçimde bir sızı", "içimde bir sızı"),
    ("Işıklar sönünce", "ışıklar sönünce"),
    ("Σ' αγαπώ", "Σ' ΑΓΑΠΩ"),
    ("حبيبي", "حبيـــبي"),
  )
  expect chosen_from([first, second], 1).is_empty()
}
