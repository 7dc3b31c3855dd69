import ./album { Line }

fn board_of(lines: [Str]) -> Board {
  Board.new(Song { title: "", audio: "", duration_ms: 100, lines: lines.map(line => Line(line)) })
}

fn at(start: Ms, end: Ms) -> Heard { Heard { span: Span { start, end }, confidence: 90 } }

fn seen(line: Size, start: Ms, end: Ms) -> Sighting { Sighting { line, heard: at(start, end) } }

fn stretch(first: Size, end: Size, from_ms: Ms, to_ms: Ms) -> Stretch {
  Stretch { first, end, window: Span { start: from_ms, end: to_ms } }
}

test "anchors divide a song into stretches" {
  var board = board_of(["a", "b", "c", "d", "e"])
  whole = stretch(0, 5, 0, 100)
  expect board.open_stretches() == [whole]

  expect board.pin(whole, [seen(1, 20, 30), seen(2, 30, 40)])
  expect board.open_stretches() == [stretch(0, 1, 0, 20), stretch(3, 5, 40, 100)]

  expect board.fill(stretch(3, 5, 40, 100), [at(40, 60), at(60, 100)])
  expect board.open_stretches() == [stretch(0, 1, 0, 20)]
}

test "a repeated line can't be a first anchor, but can be one where it's alone" {
  var board = board_of(["Hold on", "verse", "hold on!"])
  expect not board.pin(stretch(0, 3, 0, 100), [seen(each(0, 2), 10, 20)])

  // Nor can a caller make up a stretch that leaves the other copy out.
  expect not board.pin(stretch(0, 2, 0, 100), [seen(0, 10, 20)])

  expect board.pin(stretch(0, 3, 0, 100), [seen(1, 40, 50)])
  expect board.pin(stretch(0, 1, 0, 40), [seen(0, 10, 20)])
}

test "an anchor has to leave room for the other lines" {
  var board = board_of(["a", "b", "c", "d", "e"])
  whole = stretch(0, 5, 0, 100)
  expect not board.pin(whole, [each(seen(1, 0, 10), seen(1, 90, 98), seen(1, 200, 300))])
  expect not board.pin(whole, [seen(1, 1, 10), each(seen(1, 20, 30), seen(3, 10, 20))])
  expect board.pin(whole, [seen(1, 1, 10), seen(3, 11, 99)])
  expect not board.pin(whole, [seen(1, 20, 30)])
}

test "an impossible answer times nothing" {
  var board = board_of(["a", "b", "c"])
  expect board.pin(stretch(0, 3, 0, 100), [seen(0, 10, 20)])

  answers: List<List<Heard>> = [
    [],
    [at(20, 30)],
    [at(20, 30), at(30, 40), at(40, 50)],
    [at(19, 30), at(30, 40)],
    [at(20, 31), at(30, 40)],
    [at(50, 60), at(30, 40)],
    [at(20, 30), at(30, 101)],
  ]
  for answer in answers { expect not board.fill(stretch(1, 3, 20, 100), answer) }
  expect board.open_stretches() == [stretch(1, 3, 20, 100)]
}

fn Board.timed_lines(self) -> List<Int> {
  var lines = List<Int>()
  for line, slot in @timings {
    if slot is not none { lines.push(line) }
  }

  lines
}

// Lines 1, 5 and 7 are first anchors, and line 3 is a later one that was found between 1 and 5.
fn full_board() -> Board {
  var board = board_of(["a", "b", "c", "d", "e", "f", "g", "h", "i"])
  expect board.pin(stretch(0, 9, 0, 100), [seen(1, 10, 20), seen(5, 50, 60), seen(7, 70, 80)])
  expect board.pin(stretch(2, 5, 20, 50), [seen(3, 30, 40)])
  for open in board.open_stretches() {
    expect board.fill(open, [at(open.first * 10, open.first * 10 + 10)])
  }

  board
}

fn left_without(anchor: Size) -> List<Int> {
  var board = full_board()
  board.withdraw(anchor)
  board.timed_lines()
}

test "withdrawing an anchor discards what depended on it, and nothing else" {
  expect left_without(3) == [0, 1, 5, 6, 7, 8]
  expect left_without(7) == [0, 1, 2, 3, 4, 5]

  // Line 4 lies between 3 and 5, so it only depends on line 1 through line 3.
  expect left_without(1) == [5, 6, 7, 8]
  expect left_without(5) == [0, 1, 7, 8]
}

test "several anchors can be withdrawn at once" {
  var board = full_board()
  board.withdraw_all([3, 7])
  expect board.timed_lines() == [0, 1, 5]
}

test "an answer that comes after its anchor was withdrawn or moved is refused" {
  var board = board_of(["a", "b"])
  whole = stretch(0, 2, 0, 100)
  late = stretch(1, 2, 20, 100)
  expect board.pin(whole, [seen(0, 10, 20)])
  board.withdraw(0)
  expect not board.fill(late, [at(50, 60)]) and not board.pin(late, [seen(1, 50, 60)])

  expect board.pin(whole, [seen(0, 10, 25)])
  expect not board.fill(late, [at(50, 60)]) and not board.pin(late, [seen(1, 50, 60)])
}
