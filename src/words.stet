// Compares lines by what's sung, and not by how it's written.
import unicode

// Returns a line's letters, marks and digits, in one case. Two lines with the same key sound alike.
pub fn key(line: Str) -> Text {
  var sung = ""
  for char in unicode.name_key(unicode.nfkc(line)).chars {
    if unicode.category(char).label[0] is 'L' | 'M' | 'N' { sung.push_char(char) }
  }

  sung
}

test key {
  "Hold on, hold on!"  => "holdonholdon"
  " HOLD ON (hold-on)" => "holdonholdon"
  "Don’t"              => "dont"
  "CAFE\u{301} ９９"   => "café99"
  "海へ、行こう。"     => "海へ行こう"
  "♪ …"                => ""
}

pub spec fn is_repeated(keys: [Text], line: Int) -> Bool {
  0 <= line < keys.size
    and any other in 0..keys.size { other != line and keys[other] == keys[line] }
}

// For each key, returns whether another one is the same.
pub fn repeats(keys: [Text]) -> List<Bool> {
  claim result.size == keys.size
  claim every line in 0..keys.size { result[line] == is_repeated(keys, line) }

  var found = List<Bool>(), first_use = Map<Text, Size>()
  for line, sung in keys {
    invariant found.size == line
    invariant every known, first in first_use { first < line and keys[first] == known }
    invariant every i in 0..line { first_use.has(keys[i]) }
    invariant every i in 0..line { found[i] or first_use.get(keys[i]) == i }
    invariant every i in 0..line {
      if found[i] { is_repeated(keys, i) }
    }

    invariant every i in 0..line {
      if first_use.get(keys[i]) is some(first) and first != i { found[first] }
    }

    if first_use.get(sung) is some(first) {
      found[first] = true
      found.push(true)
    } else {
      first_use[sung] = line
      found.push(false)
    }
  }

  found
}

// For each item, returns the most bytes that another one begins with too.
fn longest_shared_starts(items: [List<u8>]) -> List<Size> {
  var longest = List<Size>.filled(items.size, 0)

  // In sorted order, an item has the most in common with one of its two neighbors.
  order = List.filled_by(items.size, i => i).sorted_by(i => items[i][..])
  for place in 1..order.size {
    (a, b) = (order[place - 1], order[place])
    shared = items[a].common_prefix(items[b]).size
    longest[a] = max(longest[a], shared)
    longest[b] = shared
  }

  longest
}

// For each key, returns whether at least half of it is how other keys begin and end. That's true of
// a chorus's line with one word changed, and doesn't rely on a language having spaces.
fn near_repeats(keys: [Text]) -> List<Bool> {
  starts = longest_shared_starts(keys.map(sung => copy sung.bytes))
  ends = longest_shared_starts(keys.map(sung => sung.bytes.reversed()))
  List.filled_by(keys.size, i => 2 * (starts[i] + ends[i]) >= keys[i].size)
}

// For each key, returns whether it has a twin: whether it repeats, or nearly does.
pub fn twins(keys: [Text]) -> List<Bool> {
  claim result.size == keys.size
  claim every line in 0..keys.size {
    if is_repeated(keys, line) { result[line] }
  }

  exact = repeats(keys)
  near = near_repeats(keys)
  List.filled_by(keys.size, i => exact[i] or near[i])
}

// For each key, returns whether another one contains it. Comparing every pair would keep a very
// long song busy past its deadline, so this looks up each key's tails in a sorted list.
pub fn contained(keys: [Text]) -> List<Bool> {
  claim result.size == keys.size
  claim every line in 0..keys.size {
    if is_repeated(keys, line) { result[line] }
  }

  var is_contained = repeats(keys)
  order = List.filled_by(keys.size, i => i).sorted_by(i => keys[i][..])
  sorted = order.map(i => keys[i].bytes)
  shortest = sorted.map(sung => sung.size).min() else 0

  for place in 1..sorted.size {
    if sorted[place].starts_with(sorted[place - 1]) { is_contained[order[place - 1]] = true }
  }

  // If a tail starts with several keys, the loop above has found all but the last of them.
  for sung in sorted {
    for start in 1..=sung.size - shortest {
      tail = sung[start..]
      after = sorted.partition_point(other => other <= tail)
      if after > 0 and tail.starts_with(sorted[after - 1]) { is_contained[order[after - 1]] = true }
    }
  }

  is_contained
}
