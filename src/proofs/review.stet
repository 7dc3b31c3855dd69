// The inductions behind the claims in review.stet.
part of review

// No board holds a timing without its anchors, so one that lacks the doubtful anchors lacks all
// that rests on them.
proof fn goes_with_its_anchors(board: Board, rest: Board, twins: [Bool], line: Int, depth: Int) {
  require rest.timings.size == board.timings.size
  require every i, slot in rest.timings {
    if slot is some(timing) {
      slot == board.timings[i]
        and not (timing.is_anchor and may_be_misplaced(board.timings, twins, i))
    }
  }

  decreases max(depth, 0)
  claim if rests_on_doubt(board.timings, twins, line, depth) { rest.timings[line] is none }

  if depth > 0 and board.timings.get(line) is some(some(timing)) {
    goes_with_its_anchors(board, rest, twins, timing.found_in.first - 1, depth - 1)
    goes_with_its_anchors(board, rest, twins, timing.found_in.end, depth - 1)
  }
}

proof fn doubt_has_a_source(timings: [Timing?], twins: [Bool]) {
  require every slot in timings { not is_shaky(slot) }
  claim every line in 0..timings.size { not may_be_early(timings, twins, line) }
  claim every line in 0..timings.size { not may_be_late(timings, twins, line) }
}

// Each line of a sure run takes a later place than the one before it. So none is ahead of its own,
// if the run goes back to a witness or to the song's start.
proof fn is_not_early(board: Board, twins: [Bool], sung: [Span], line: Int) {
  require only_mixes_lines_up(board.timings, twins, sung) and 0 <= line < sung.size
  claim if not may_be_early(board.timings, twins, line) {
    board.timings[line] is some(timing) and timing.heard.span.start >= sung[line].start
  }

  if line > 0 { is_not_early(board, twins, sung, line - 1) }
}

proof fn is_not_late(board: Board, twins: [Bool], sung: [Span], line: Int) {
  require only_mixes_lines_up(board.timings, twins, sung) and 0 <= line < sung.size
  decreases sung.size - line
  claim if not may_be_late(board.timings, twins, line) {
    board.timings[line] is some(timing) and timing.heard.span.start <= sung[line].start
  }

  if line + 1 < sung.size { is_not_late(board, twins, sung, line + 1) }
}
