// Chooses which lines to look for, and which of those that were found to believe. These are only
// proposals: the board has the last word.
import ./board { Board, Sighting, Stretch, agree }
import ./words

// Returns the longest distinctive line of every `spacing` lines, leaving out those in
// `passed_over`. A line is distinctive if nothing else in the stretch could be mistaken for it.
// "Hold on" isn't distinctive beside "Hold on to me", though it doesn't repeat. A song's lines may
// all be alike, so `may_use_twins` allows those that nearly repeat, where there's nothing better.
pub fn candidates(
  board: Board,
  stretch: Stretch,
  spacing: Size,
  passed_over: Set<Size>,
  may_use_twins: Bool = true,
) -> List<Size> {
  require spacing >= 1
  claim every line in result {
    stretch.first <= line < stretch.end and board.is_alone_in(stretch, line)
  }

  keys = board.keys[stretch.first..stretch.end]
  is_contained = words.contained(keys)
  var usable = List<Size>()
  for offset, sung in keys {
    line = stretch.first + offset
    if not (passed_over.has(line) or is_contained[offset] or sung.is_empty()) { usable.push(line) }
  }

  has_twin = words.twins(keys)
  distinctive = usable.filter(line => not has_twin[line - stretch.first])
  best = if distinctive.is_empty() and may_use_twins { usable } else { distinctive }
  best
    .chunks_by(line => (line - stretch.first) / spacing)
    .filter_map(group => group.max_by(line => board.keys[line].size))
}

// The best chain of sightings that ends at the one numbered `last`. Its `lead` is the time that it
// has used, beyond a millisecond for each line.
data Chain { total_confidence: Int, last: Size, lead: Int }

// Of two chains with the same confidence, the one that ends at the earlier line wins.
fn Chain.beats(self, other: Chain) -> Bool {
  (@total_confidence, -@last) > (other.total_confidence, -other.last)
}

// Keeps `chains` in order of lead, with each one beating those before it.
fn keep_if_useful(edit chains: List<Chain>, chain: Chain) {
  claim chains.size >= 1
  claim every kept in chains { kept == chain or (old chains).has(kept) }

  place = chains.partition_point(other => other.lead <= chain.lead)
  if place > 0 and chains[place - 1].beats(chain) { return }

  beaten = chains[place..].partition_point(other => chain.beats(other))
  chains.remove_range(place, place + beaten)
  chains.insert(place, chain)
}

// Sightings are made independently, so they may contradict each other. Returns those that are in
// order and have the most confidence in total.
pub fn most_credible(stretch: Stretch, sightings: [Sighting]) -> List<Sighting> {
  claim every sighting in result { sightings.has(sighting) }
  claim agree(stretch, result)
  claim if sightings.any(sighting => stretch.has_room_for(sighting.line, sighting.heard.span)) {
    result.size >= 1
  }

  var possible = sightings
    .filter(sighting => stretch.has_room_for(sighting.line, sighting.heard.span))
    .sorted_by(sighting => sighting.line)
  possible.dedup_by(sighting => sighting.line)
  prove every sighting in possible {
    sightings.has(sighting) and stretch.has_room_for(sighting.line, sighting.heard.span)
  }

  var chains = List<Chain>(), previous = List<Size?>()
  for last, sighting in possible {
    invariant previous.size == last and (last == 0 or chains.size >= 1)
    invariant every chain in chains {
      chain.last < last
        and chain.lead == possible[chain.last].heard.span.end - (possible[chain.last].line + 1)
    }

    invariant every at, link in previous {
      if link is some(earlier) { earlier < at and possible[earlier].can_precede(possible[at]) }
    }

    span = sighting.heard.span
    fitting = chains.partition_point(chain => chain.lead <= span.start - sighting.line)
    extended = chains[..fitting].last()
    previous.push(extended?.last)
    keep_if_useful(edit chains, Chain {
      total_confidence: (extended?.total_confidence else 0) + sighting.heard.confidence,
      last,
      lead: span.end - (sighting.line + 1),
    })
  }

  var believed = List<Sighting>(), link = chains.last()?.last
  while link is some(at) {
    invariant every sighting in believed { possible.has(sighting) }
    invariant every i in 1..believed.size { believed[i].can_precede(believed[i - 1]) }
    invariant if link is some(next) {
      next < possible.size
        and (believed.size == 0 or possible[next].can_precede(believed[believed.size - 1]))
    }

    invariant link is not none or believed.size >= 1 or possible.size == 0

    believed.push(possible[at])
    link = previous[at]
  }

  believed.reversed()
}
