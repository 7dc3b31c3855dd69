// Compares lines by what's sung, and not by how it's written.
import unicode

// Returns a line's letters and digits, in one case and without accents. Two lines with the same key
// sound alike. It's safer to make two lines alike than to miss a repeat.
pub fn key(line: Str) -> Text {
  // Symbols go first, since some of them decompose into letters, as ™ does.
  plain = unicode.nfkd(keep(line, char => not unicode.is_punctuation_or_symbol(char)))

  // Folding alone would keep the Turkish ı apart from its capital, I.
  unicode.nfc(keep(unicode.fold_full(unicode.upper(plain)), is_sung))
}

// Modifier letters stand in for apostrophes, or draw a word out.
fn is_sung(char: Char) -> Bool {
  category = unicode.category(char)
  category.label[0] is 'L' | 'N' and category is not :modifier_letter
}

fn keep(text: Str, is_wanted: fn(Char) -> Bool) -> Text {
  var kept = ""
  for char in text.chars {
    if is_wanted(char) { kept.push_char(char) }
  }

  kept
}

test key {
  "Hold on, hold on!"  => "holdonholdon"
  " HOLD ON (hold-on)" => "holdonholdon"
  "Don’t"              => "dont"
  "CAFE\u{301} ９９"   => "cafe99"
  "海へ、行こう。"     => "海へ行こう"
  "♪ …"                => ""
}

pub spec fn is_repeated(keys: [Text], line: Int) -> Bool {
  0 <= line < keys.size
    and any other in 0..keys.size { other != line and keys[other] == keys[line] }
}

// For each key, returns whether another one is the same.
pub fn repeats(keys: [Text]) -> List<Bool> {
  claim result.size == keys.size
  claim every line in 0..keys.size { result[line] == is_repeated(keys, line) }

  var found = List<Bool>(), first_use = Map<Text, Size>()
  for line, sung in keys {
    invariant found.size == line
    invariant every known, first in first_use { first < line and keys[first] == known }
    invariant every i in 0..line { first_use.has(keys[i]) }
    invariant every i in 0..line { found[i] or first_use.get(keys[i]) == i }
    invariant every i in 0..line {
      if found[i] { is_repeated(keys, i) }
    }

    invariant every i in 0..line {
      if first_use.get(keys[i]) is some(first) and first != i { found[first] }
    }

    if first_use.get(sung) is some(first) {
      found[first] = true
      found.push(true)
    } else {
      first_use[sung] = line
      found.push(false)
    }
  }

  found
}

// Lines that share fewer letters in a row than this do so by chance.
const run_size = 6

// Returns each run of letters in the key, in order. It's padded at both ends, so that two keys
// also share a run if they begin alike, or end alike. For speed a run is a number, with the low
// ten bits of each letter. Those tell an alphabet's letters apart, and a clash can only add a twin.
fn runs(sung: Str) -> List<u64> {
  var found = List<u64>(), run: u64 = 0
  for char in (Text(sung) + " ".repeat(run_size - 1)).chars {
    run = ((run <<% 10) | u64(Int(char) % 1024)) % (1 << (10 * run_size))
    found.push(run)
  }

  found
}

// For each key, returns whether at least half of its letters are in runs that other keys have too.
// That's true of a chorus's line with words changed or added, in a language with spaces or without.
fn near_repeats(keys: [Text]) -> List<Bool> {
  var first_user = Map<u64, Size>(), shared = Set<u64>()
  for line, sung in keys {
    for run in runs(sung) {
      if first_user.get_or_insert(run, line) != line { shared.add(run) }
    }
  }

  keys.map(sung => {
    var letters = List.filled(sung.char_count(), 0)
    for last, run in runs(sung) {
      if not shared.has(run) { continue }
      for i in max(last + 1 - run_size, 0)..min(last + 1, letters.size) { letters[i] = 1 }
    }

    2 * letters.sum() >= letters.size
  })
}

// For each key, returns whether it has a twin: whether it repeats, or nearly does.
pub fn twins(keys: [Text]) -> List<Bool> {
  claim result.size == keys.size
  claim every line in 0..keys.size {
    if is_repeated(keys, line) { result[line] }
  }

  exact = repeats(keys)
  near = near_repeats(keys)
  List.filled_by(keys.size, i => exact[i] or near[i])
}

// For each key, returns whether another one contains it. Comparing every pair would keep a very
// long song busy past its deadline, so this looks up each key's tails in a sorted list.
pub fn contained(keys: [Text]) -> List<Bool> {
  claim result.size == keys.size
  claim every line in 0..keys.size {
    if is_repeated(keys, line) { result[line] }
  }

  var is_contained = repeats(keys)
  order = List.filled_by(keys.size, i => i).sorted_by(i => keys[i][..])
  sorted = order.map(i => keys[i].bytes)
  shortest = sorted.map(sung => sung.size).min() else 0

  for place in 1..sorted.size {
    if sorted[place].starts_with(sorted[place - 1]) { is_contained[order[place - 1]] = true }
  }

  // If a tail starts with several keys, the loop above has found all but the last of them.
  for sung in sorted {
    for start in 1..=sung.size - shortest {
      tail = sung[start..]
      after = sorted.partition_point(other => other <= tail)
      if after > 0 and tail.starts_with(sorted[after - 1]) { is_contained[order[after - 1]] = true }
    }
  }

  is_contained
}
