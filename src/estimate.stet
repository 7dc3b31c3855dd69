// Gives a time to the lines that the aligner didn't time.
import ./album { Ms }
import ./board { Board, Span }

pub spec fn never_overlap(spans: [Span]) -> Bool {
  every i in 0..spans.size {
    every j in i + 1..spans.size { spans[i].end <= spans[j].start }
  }
}

// Returns a span for every line. Untimed lines share the time between their neighbors evenly.
pub fn all_spans(board: Board) -> List<Span> {
  claim result.size == board.timings.size
  claim never_overlap(result)
  claim every span in result { span.end <= board.song.duration_ms }
  claim every line, slot in board.timings {
    if slot is some(timing) { result[line] == timing.heard.span }
  }

  var spans = List<Span>(), reached: Ms = 0
  for line, slot in board.timings {
    invariant if spans.size == 0 {
      reached == 0
    } else {
      board.timings[spans.size - 1] is some(last) and reached == last.heard.span.end
    }

    invariant every i in 0..line {
      if board.timings[i] is some(timing) { i < spans.size and spans[i] == timing.heard.span }
    }

    timing = slot else continue
    spans.append(share_evenly(line - spans.size, reached, timing.heard.span.start))
    spans.push(timing.heard.span)
    reached = timing.heard.span.end
  }

  spans.append(share_evenly(board.timings.size - spans.size, reached, board.song.duration_ms))
  spans
}

fn share_evenly(count: Size, start: Ms, end: Ms) -> List<Span> {
  proved require count <= end - start
  claim result.size == count and never_overlap(result)
  claim every span in result { start <= span.start and span.end <= end }

  var spans = List<Span>(), reached = start
  for done in 0..count {
    // There's always a millisecond for each line that's left.
    invariant start <= reached and count - done <= end - reached

    left = count - done
    length = 1 + (end - reached - left) / left
    spans.push(Span { start: reached, end: reached + length })
    reached += length
  }

  spans
}
