// Compares lines by what's sung, and not by how it's written.
import unicode

// Returns a line's letters, marks and digits, in one case. Two lines with the same key sound alike.
pub fn key(line: Str) -> Text {
  var sung = ""
  for char in unicode.name_key(unicode.nfkc(line)).chars {
    if unicode.category(char).label[0] is 'L' | 'M' | 'N' { sung.push_char(char) }
  }

  sung
}

test key {
  "Hold on, hold on!"  => "holdonholdon"
  " HOLD ON (hold-on)" => "holdonholdon"
  "Don’t"              => "dont"
  "CAFE\u{301} ９９"   => "café99"
  "海へ、行こう。"     => "海へ行こう"
  "♪ …"                => ""
}
