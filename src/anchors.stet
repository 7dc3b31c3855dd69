// Chooses which lines to look for, and which of those that were found to believe. These are only
// proposals: the board has the last word.
import ./board { Board, Heard, Stretch, leaves_room }
import ./words

pub data Sighting { line: Size, heard: Heard }

// Returns the longest distinctive line of every `spacing` lines, leaving out those in
// `passed_over`. A line is distinctive if nothing else in the stretch could be mistaken for it.
// "Hold on" isn't distinctive beside "Hold on to me", though it doesn't repeat.
pub fn candidates(
  board: Board,
  stretch: Stretch,
  spacing: Size,
  passed_over: Set<Size>,
) -> List<Size> {
  require spacing >= 1

  var lines = List<Size>()
  for line in stretch.first..stretch.end { lines.push(line) }

  is_contained = words.contained(board.keys[stretch.first..stretch.end])
  var chosen = List<Size>()
  for group in lines.chunks(spacing) {
    longest_first = group.sorted_by(line => -board.keys[line].size)
    if longest_first.first_where(
      line => not passed_over.has(line)
        and not is_contained[line - stretch.first]
        and not board.keys[line].is_empty()
    ) is some(line) {
      chosen.push(line)
    }
  }

  chosen
}

// The best chain of sightings that ends at one of them, as a link to the sighting before.
data Chain { total_confidence: Int, previous: Size? }

fn can_follow(earlier: Sighting, later: Sighting) -> Bool {
  leaves_room(earlier.line, earlier.heard.span.end, later.line, later.heard.span.start)
}

// Sightings are made independently, so they may contradict each other. Returns those that are in
// order and have the most confidence in total. `sightings` has each line at most once.
pub fn most_credible(stretch: Stretch, sightings: [Sighting]) -> List<Sighting> {
  possible = sightings
    .filter(sighting => stretch.has_room_for(sighting.line, sighting.heard.span))
    .sorted_by(sighting => sighting.line)

  var chains = List<Chain>()
  for sighting in possible {
    var best = Chain { total_confidence: sighting.heard.confidence, previous: none }
    for previous, chain in chains {
      total_confidence = chain.total_confidence + sighting.heard.confidence
      if total_confidence > best.total_confidence and can_follow(possible[previous], sighting) {
        best = Chain { total_confidence, previous }
      }
    }

    chains.push(best)
  }

  var believed = List<Sighting>(), link = chains.find_max_by(chain => chain.total_confidence)
  while link is some(at) {
    believed.push(possible[at])
    link = chains[at].previous
  }

  believed.reversed()
}
