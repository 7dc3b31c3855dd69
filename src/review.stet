// Decides which lines need a human ear.
import json { Json }
import ./board { Board, Timing }
import ./plan { Plan, Setback, max_short_lines, min_confidence }
import ./words

// README.md explains each of these.
pub type Doubt =
  | out_of_time
  | no_fit
  | bad_answer
  | refused
  | low_confidence
  | long_stretch
  | unconfirmed

pub Doubt is Json

table why_untimed(setback: Setback?) -> Doubt {
  none              => :out_of_time
  some(:no_fit)     => :no_fit
  some(:bad_answer) => :bad_answer
  some(:refused)    => :refused
}

// The doubt that a line raises by itself, whatever is around it.
fn own_doubt(slot: Timing?, setback: Setback?) -> Doubt? {
  timing = slot else return why_untimed(setback)
  if timing.heard.confidence < min_confidence { return :low_confidence }
  if not timing.is_anchor and timing.found_in.size() > max_short_lines { return :long_stretch }
  none
}

fn was_sought_alone(slot: Timing?) -> Bool {
  slot is some(timing) and (timing.is_anchor or timing.found_in.size() == 1)
}

// A line that was sought alone, or that has a twin, may have been heard in the wrong place. That
// only shows when its neighbors don't fit, and they may be just as wrong. So doubt passes along
// such lines, until it meets a distinctive one that was aligned along with others.
fn spread_doubt(edit found: List<Doubt?>, is_mistakable: [Bool]) {
  for line in 1..found.size {
    if found[line] is none and is_mistakable[line] and found[line - 1] is not none {
      found[line] = :unconfirmed
    }
  }

  for line in reverse 0..found.size - 1 {
    if found[line] is none and is_mistakable[line] and found[line + 1] is not none {
      found[line] = :unconfirmed
    }
  }
}

// What would be left if every anchor that's in doubt turned out to be wrong.
fn without_doubted_anchors(board: Board, found: [Doubt?]) -> Board {
  var doubted = List<Size>()
  for line, slot in board.timings {
    if slot is some(timing) and timing.is_anchor and found[line] is not none { doubted.push(line) }
  }

  var rest = board
  rest.withdraw_all(doubted)
  rest
}

// Returns the reason to listen to each line, or none for a line that can be trusted.
pub fn doubts(plan: Plan) -> List<Doubt?> {
  claim result.size == plan.board.timings.size
  claim every line, doubt in result {
    if doubt is none {
      plan.board.timings[line] is some(timing) and timing.heard.confidence >= 60
    }
  }

  board = plan.board
  size = board.timings.size
  repeats = words.repeats(board.keys)
  nearly_repeats = words.near_repeats(board.keys)
  has_twin = List.filled_by(size, line => repeats[line] or nearly_repeats[line])
  is_mistakable =
    List.filled_by(size, line => has_twin[line] or was_sought_alone(board.timings[line]))

  setbacks = plan.setbacks()
  var found = List.filled_by(size, line => own_doubt(board.timings[line], setbacks[line]))
  spread_doubt(edit found, is_mistakable)

  // If its window is wrong, a line with a twin may have been heard in another chorus.
  confirmed = without_doubted_anchors(board, found)
  for line in 0..size {
    if found[line] is none and has_twin[line] and confirmed.timings[line] is none {
      found[line] = :unconfirmed
    }
  }

  found
}
