// The album whose lyrics are to be timed, as the lyrics team supplies it.
import error
import json { Json }
import unicode

// A time in a song. The limit is the largest whole number that every JSON reader keeps exact.
pub type Ms = Int where 0 <= it <= 9_007_199_254_740_991

pub type Line = Text where not unicode.trim(it).is_empty(), "is blank, so it can't be timed"

// `audio` is the name by which the aligner knows the recording.
pub data Song { title: Text, audio: Text, duration_ms: Ms, lines: List<Line> }
  where lines.size <= duration_ms, "is too short to give each line a millisecond"

pub data Album { title: Text, songs: List<Song> }

pub Album is Json

pub fn parse(contents: [u8]) -> Album {
  // The reader would put U+FFFD in its place, and the line would lose its exact text.
  if json.has_lone_surrogate(contents) {
    fail error.other("it has half of a surrogate pair, which isn't Unicode")
  }

  json.decode<Album>(contents)
}
