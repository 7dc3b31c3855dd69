fn near_repeats_among(lines: [Str]) -> List<Bool> { near_repeats(lines.map(line => key(line))) }

test "a line with a word changed, added or dropped nearly repeats, and so does the original" {
  changed = each(
    "Here's a lamp still burning",
    "There's a candle still burning",
    "There's a lamp still glowing",
    "Oh, there's a lamp still burning",
    "There's a lamp burning",
    "Oh, there's a lamp still burning, yeah",
    "And a lamp still burns",
  )
  expect near_repeats_among(["There's a lamp still burning", "Nobody will call", changed])
    == [true, false, true]
}

test "a language needn't have spaces" {
  expect near_repeats_among(["明日は海へ行こう", "星が降る夜に", "明日は山へ行こう"])
    == [true, false, true]
}

test "half is enough, and less isn't" {
  expect near_repeats_among(["abcdef", "abwxyf", "aklmnof"]) == [true, true, false]
  expect near_repeats_among(["abcdefg", "abwxyzg"]) == [false, false]
  expect near_repeats_among(["alone"]) == [false] and near_repeats_among([]).is_empty()
}

type Letter = a | b | c

fn keys_of(spellings: [List<Letter>]) -> List<Text> {
  spellings.map(letters => letters.map(letter => letter.name).join(""))
}

test "the keys that nearly repeat are those that comparing every pair finds" (
  spellings: List<List<Letter>>,
) {
  keys = keys_of(spellings)
  for i, is_near in near_repeats(keys) {
    sung = keys[i]
    others = keys[..i] + keys[i + 1..]
    var shared = Set<Int>()
    for end in 1..=sung.size {
      for start in 0..end {
        piece = sung[start..end]
        if others.any(
          other => (start == 0 and other.starts_with(piece))
            or (end == sung.size and other.ends_with(piece))
            or (piece.size >= 6 and other.contains(piece))
        ) {
          for letter in start..end { shared.add(letter) }
        }
      }
    }

    expect is_near == (2 * shared.size >= sung.size)
  }
}

test "the keys that are contained in another are those that comparing every pair finds" (
  spellings: List<List<Letter>>,
) {
  keys = keys_of(spellings)
  for i, is_contained in contained(keys) {
    expect is_contained == (keys.count(other => other.contains(keys[i])) > 1)
  }
}

type Words = List<Letter> where it.size >= 6

test "two lines are twins if half of each is the same words, whatever comes before and after" (
  kept: Words,
  added: [List<Letter>; 4],
  others: List<List<Letter>>,
) {
  reworded = [0, 2].map(i => {
    before = added[i].first_items(kept.size)
    after = added[i + 1].first_items(kept.size - before.size)
    (copy before) + kept + (copy after)
  })

  expect twins(keys_of(reworded + others))[..2] == [true, true]
}

test "no character changes a key by its case, and none but a letter or a digit is part of one" {
  var wrong = List<Int>()

  // The planes between these have nothing but Chinese characters, which have no case.
  for (first, end) in [(0, 0x2_0000), (0xe_0000, 0xe_1000)] {
    for code in first..end {
      char = Char.of(u32(code)) else continue
      typed = "a{char}"
      is_sung = unicode.category(char).label[0] is 'L' | 'N' or unicode.upper_char(char) != char
      forms: List<Text> = if is_sung {
        [unicode.upper(typed), unicode.lower(typed), unicode.nfd(typed)]
      } else {
        ["a"]
      }

      if forms.any(form => key(form) != key(typed)) { wrong.push(code) }
    }
  }

  expect wrong.size == 0
}
