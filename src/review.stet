// Decides which lines need a human ear.
part proofs/review

import json { Json }
import ./board { Board, Span, Timing }
import ./estimate { never_overlap }
import ./plan { Plan, Setback, max_short_lines, min_confidence }
import ./words

// README.md explains each of these.
pub type Doubt =
  | out_of_time
  | no_fit
  | bad_answer
  | refused
  | low_confidence
  | long_stretch
  | unconfirmed

pub Doubt is Json

table why_untimed(setback: Setback?) -> Doubt {
  none              => :out_of_time
  some(:no_fit)     => :no_fit
  some(:bad_answer) => :bad_answer
  some(:refused)    => :refused
}

// The claims below use these definitions, which share nothing with the code.

spec fn is_unsure(slot: Timing?) -> Bool { slot is some(timing) and timing.heard.confidence < 60 }

spec fn is_in_long_stretch(slot: Timing?) -> Bool {
  slot is some(timing) and not timing.is_anchor and timing.found_in.end - timing.found_in.first > 8
}

// A shaky line is in doubt whatever is around it.
spec fn is_shaky(slot: Timing?) -> Bool {
  slot is none or is_unsure(slot) or is_in_long_stretch(slot)
}

// A witness is a line without a twin that was aligned along with others.
spec fn is_witness(slot: Timing?, has_twin: Bool) -> Bool {
  slot is some(timing)
    and not has_twin
    and not timing.is_anchor
    and timing.found_in.end - timing.found_in.first >= 2
}

// Whether a walk from this line toward the song's start meets a shaky line before any witness.
spec fn may_be_early(timings: [Timing?], twins: [Bool], line: Int) -> Bool {
  if not (0 <= line < timings.size == twins.size) { return false }
  is_shaky(timings[line])
    or (not is_witness(timings[line], twins[line]) and may_be_early(timings, twins, line - 1))
}

// The same, toward its end.
spec fn may_be_late(timings: [Timing?], twins: [Bool], line: Int) -> Bool {
  decreases max(timings.size - line, 0)

  if not (0 <= line < timings.size == twins.size) { return false }
  is_shaky(timings[line])
    or (not is_witness(timings[line], twins[line]) and may_be_late(timings, twins, line + 1))
}

spec fn may_be_misplaced(timings: [Timing?], twins: [Bool], line: Int) -> Bool {
  may_be_early(timings, twins, line) or may_be_late(timings, twins, line)
}

// Whether the line's window was set by an anchor that may be misplaced, within `depth` steps.
spec fn rests_on_doubt(timings: [Timing?], twins: [Bool], line: Int, depth: Int) -> Bool {
  decreases max(depth, 0)

  if depth <= 0 { return false }
  some(some(timing)) = timings.get(line) else return false
  before = timing.found_in.first - 1
  after = timing.found_in.end
  may_be_misplaced(timings, twins, before)
    or may_be_misplaced(timings, twins, after)
    or rests_on_doubt(timings, twins, before, depth - 1)
    or rests_on_doubt(timings, twins, after, depth - 1)
}

// Returns the reason to listen to each line, or none for a line that can be trusted.
pub fn doubts(plan: Plan) -> List<Doubt?> {
  spec timings = plan.board.timings
  spec twins = words.twins(plan.board.keys)

  claim result.size == timings.size
  claim every line, doubt in result {
    if doubt is none {
      timings[line] is some(timing) and timing.heard.confidence >= 60
    }
  }

  // Each reason is given just when README.md says.
  claim every line, doubt in result {
    slot = timings[line]
    (doubt is some(:out_of_time | :no_fit | :bad_answer | :refused)) == (slot is none)
      and (doubt == :low_confidence) == is_unsure(slot)
      and (doubt == :long_stretch) == (is_in_long_stretch(slot) and not is_unsure(slot))
  }

  claim every line, doubt in result {
    if may_be_misplaced(timings, twins, line) { doubt is not none }
  }

  claim every line, doubt in result {
    every depth: Int {
      if twins[line] and rests_on_doubt(timings, twins, line, depth) { doubt is not none }
    }
  }

  // The team isn't sent to listen for nothing.
  claim every line, doubt in result {
    doubt is none or may_be_misplaced(timings, twins, line) or twins[line]
  }

  claim if (every slot in timings { not is_shaky(slot) }) {
    every doubt in result { doubt is none }
  }

  board = plan.board
  setbacks = plan.setbacks()
  has_twin = words.twins(board.keys)
  var found = List.filled_by(setbacks.size, line => own_doubt(board.timings[line], setbacks[line]))
  spread_doubt(edit found, board.timings, has_twin)

  proof if (every slot in timings { not is_shaky(slot) }) { doubt_has_a_source(timings, twins) }

  // If its window is wrong, a line with a twin may have been heard in another chorus.
  confirmed = without_doubted_anchors(board, found)
  prove every depth: Int {
    every line in 0..timings.size {
      if rests_on_doubt(timings, twins, line, depth) { confirmed.timings[line] is none }
    }
  } by {
    goes_with_its_anchors(board, confirmed, twins, line, depth)
  }

  List.filled_by(found.size, line => {
    is_exposed = has_twin[line] and confirmed.timings[line] is none
    if found[line] is none and is_exposed { some(Doubt.unconfirmed) } else { found[line] }
  })
}

// Whether the lines are sung at these times, one after another, and the aligner makes no worse a
// mistake than to take one for another. What it's sure of, in a short stretch, is where some line
// is sung, and for a witness it's the right one. Any number of anchors and choruses may be wrong.
pub spec fn only_mixes_lines_up(timings: [Timing?], twins: [Bool], sung: [Span]) -> Bool {
  sung.size == timings.size
    and twins.size == timings.size
    and never_overlap(sung)
    and every line, slot in timings {
      if slot is some(timing) and not is_shaky(slot) {
        if is_witness(slot, twins[line]) {
          timing.heard.span == sung[line]
        } else {
          sung.has(timing.heard.span)
        }
      }
    }
}

// **The harm that marks prevent.** A line that nobody is asked to listen to is timed as it's sung.
pub proof fn an_unmarked_line_is_right(plan: Plan, sung: [Span]) {
  require only_mixes_lines_up(plan.board.timings, words.twins(plan.board.keys), sung)
  claim every line, doubt in doubts(plan) {
    if doubt is none {
      plan.board.timings[line] is some(timing) and timing.heard.span == sung[line]
    }
  }

  twins = words.twins(plan.board.keys)
  prove every line in 0..sung.size {
    if not may_be_misplaced(plan.board.timings, twins, line) {
      plan.board.timings[line] is some(timing) and timing.heard.span == sung[line]
    }
  } by {
    // It's neither before its own place nor after it.
    is_not_early(plan.board, twins, sung, line)
    is_not_late(plan.board, twins, sung, line)
  }
}

// The doubt that a line raises by itself, whatever is around it.
fn own_doubt(slot: Timing?, setback: Setback?) -> Doubt? {
  timing = slot else return why_untimed(setback)
  if timing.heard.confidence < min_confidence { return :low_confidence }
  if not timing.is_anchor and timing.found_in.size() > max_short_lines { return :long_stretch }
  none
}

// A line that was sought alone, or that has a twin, may have been heard in the wrong place.
fn is_mistakable(slot: Timing?, has_twin: Bool) -> Bool {
  has_twin or (slot is some(timing) and (timing.is_anchor or timing.found_in.size() == 1))
}

// A mistake only shows when a line's neighbors don't fit, and they may be just as wrong. So doubt
// passes along mistakable lines, in both directions, until it meets one that isn't.
fn spread_doubt(edit found: List<Doubt?>, timings: [Timing?], twins: [Bool]) {
  proved require found.size == timings.size == twins.size
  proved require every line, doubt in found { (doubt is not none) == is_shaky(timings[line]) }
  claim found.size == timings.size
  claim every line, doubt in found {
    doubt == (old found)[line] or ((old found)[line] is none and doubt == :unconfirmed)
  }

  claim every line, doubt in found {
    (doubt is not none) == may_be_misplaced(timings, twins, line)
  }

  for line in 0..found.size {
    invariant every i, doubt in found {
      (doubt == (old found)[i] or (i < line and (old found)[i] is none and doubt == :unconfirmed))
        and if i < line { (doubt is not none) == may_be_early(timings, twins, i) }
    }

    follows_doubt = found.get(line - 1) is some(some(_))
    if found[line] is none and follows_doubt and is_mistakable(timings[line], twins[line]) {
      found[line] = :unconfirmed
    }
  }

  for line in reverse 0..found.size {
    invariant every i, doubt in found {
      (doubt == (old found)[i] or ((old found)[i] is none and doubt == :unconfirmed))
        and (doubt is not none)
          == (may_be_early(timings, twins, i) or (i >= line and may_be_late(timings, twins, i)))
    }

    precedes_doubt = found.get(line + 1) is some(some(_))
    if found[line] is none and precedes_doubt and is_mistakable(timings[line], twins[line]) {
      found[line] = :unconfirmed
    }
  }
}

// What would be left if every anchor that's in doubt turned out to be wrong.
fn without_doubted_anchors(board: Board, found: [Doubt?]) -> Board {
  proved require found.size == board.timings.size
  claim result.timings.size == board.timings.size
  claim every line, slot in result.timings {
    if slot is some(timing) {
      slot == board.timings[line] and (found[line] is none or not timing.is_anchor)
    }
  }

  claim if (every doubt in found { doubt is none }) { result.timings == board.timings }

  var doubted = List<Size>()
  for line, slot in board.timings {
    invariant every i in 0..line {
      if board.timings[i] is some(timing) and timing.is_anchor and found[i] is not none {
        doubted.has(i)
      }
    }

    invariant every i in doubted { i < line and found[i] is not none }

    if slot is some(timing) and timing.is_anchor and found[line] is not none { doubted.push(line) }
  }

  var rest = board
  rest.withdraw_all(doubted)
  rest
}
