// Decides which lines need a human ear.
import json { Json }
import ./board { Board, Timing }
import ./plan { Plan, Setback, max_short_lines, min_confidence }

// README.md explains each of these.
pub type Doubt =
  | out_of_time
  | no_fit
  | bad_answer
  | refused
  | low_confidence
  | long_stretch
  | unconfirmed

pub Doubt is Json

table why_untimed(setback: Setback?) -> Doubt {
  none              => :out_of_time
  some(:no_fit)     => :no_fit
  some(:bad_answer) => :bad_answer
  some(:refused)    => :refused
}

fn is_sure(slot: Timing?) -> Bool {
  slot is some(timing) and timing.heard.confidence >= min_confidence
}

// A wrong anchor only shows itself when its neighbors don't fit, so it's in doubt until they have.
fn is_unconfirmed_anchor(board: Board, line: Size) -> Bool {
  board.timings[line] is some(timing)
    and timing.is_anchor
    and [line - 1, line + 1].any(
      beside => board.timings.get(beside) is some(slot) and not is_sure(slot)
    )
}

// What would be left if every unconfirmed anchor turned out to be wrong.
fn without_unconfirmed_anchors(board: Board) -> Board {
  var rest = board
  for line in 0..board.timings.size {
    if is_unconfirmed_anchor(board, line) { rest.withdraw(line) }
  }

  rest
}

fn doubt_about(plan: Plan, confirmed: Board, line: Size) -> Doubt? {
  board = plan.board
  timing = board.timings[line] else return why_untimed(plan.setback_at(line))
  if not is_sure(timing) { return :low_confidence }
  if not timing.is_anchor and timing.found_in.size() > max_short_lines { return :long_stretch }
  if is_unconfirmed_anchor(board, line) { return :unconfirmed }

  // If its window is wrong, a repeated line may have been heard in another chorus.
  if confirmed.timings[line] is none and board.repeats_in(line, 0, board.timings.size) {
    return :unconfirmed
  }

  none
}

// Returns the reason to listen to each line, or none for a line that can be trusted.
pub fn doubts(plan: Plan) -> List<Doubt?> {
  claim result.size == plan.board.timings.size
  claim every line, doubt in result {
    if doubt is none {
      plan.board.timings[line] is some(timing) and timing.heard.confidence >= 60
    }
  }

  confirmed = without_unconfirmed_anchors(plan.board)
  var found = List<Doubt?>()
  for line in 0..plan.board.timings.size { found.push(doubt_about(plan, confirmed, line)) }
  found
}
