import ./album { Song }
import ./board { Heard, Sighting }

fn five_lines(duration_ms: Ms) -> Board {
  Board.new(Song { title: "", audio: "", duration_ms, lines: ["a", "b", "c", "d", "e"] })
}

fn times(board: Board) -> List<(Int, Int)> {
  all_spans(board).map(span => (Int(span.start), Int(span.end)))
}

test "untimed lines share the gaps around an anchor" {
  var board = five_lines(100)
  heard = Heard { span: Span { start: 20, end: 29 }, confidence: 90 }
  expect board.pin(board.open_stretches()[0], [Sighting { line: 1, heard }])
  expect times(board) == [(0, 20), (20, 29), (29, 52), (52, 76), (76, 100)]
}

test "the shortest song and the longest are shared out too" {
  expect times(five_lines(5)) == [(0, 1), (1, 2), (2, 3), (3, 4), (4, 5)]
  expect times(five_lines(9_007_199_254_740_991))[4].1 == 9_007_199_254_740_991
}
