// What's known of one song's timing. Every answer from the aligner has to get past this module,
// which refuses any that would break a rule, and takes all the others.
import ./album { Ms, Song }
import ./words

pub type Percent = Int where 0 <= it <= 100
pub data Span { start: Ms, end: Ms } where start < end

// Where the aligner heard a line, and how sure it was.
pub data Heard { span: Span, confidence: Percent }

// The lines `first..end`, which are sung inside `window`. On each side is an anchor, or the song's
// edge. Whatever is found in a stretch depends on those anchors, since they set its window.
pub data Stretch { first: Size, end: Size, window: Span } where first < end

pub fn Stretch.size(self) -> Size { @end - @first }

pub data Timing { heard: Heard, is_anchor: Bool, found_in: Stretch }

// Where a line was heard when it was sought alone.
pub data Sighting { line: Size, heard: Heard }

// Whether this one ends early enough to leave a millisecond for each line between the two.
pub fn Sighting.can_precede(self, later: Sighting) -> Bool {
  @line < later.line and @heard.span.end + (later.line - @line - 1) <= later.heard.span.start
}

// Whether the line is in the stretch, and leaves a millisecond for each of its other lines.
pub fn Stretch.has_room_for(self, line: Size, span: Span) -> Bool {
  @first <= line < @end
    and @window.start + (line - @first) <= span.start
    and span.end + (@end - 1 - line) <= @window.end
}

fn anchor_span(timings: [Timing?], line: Int) -> Span? {
  if timings.get(line) is some(some(timing)) and timing.is_anchor {
    timing.heard.span
  } else {
    none
  }
}

// Whether the anchors that set this stretch's window are still there.
fn stands(stretch: Stretch, timings: [Timing?], duration: Ms) -> Bool {
  opens = if stretch.first == 0 { some(0) } else { anchor_span(timings, stretch.first - 1)?.end }
  closes = if stretch.end == timings.size {
    some(duration)
  } else {
    anchor_span(timings, stretch.end)?.start
  }

  opens == stretch.window.start and closes == stretch.window.end
}

// `keys` and `timings` have an item for each of the song's lines.
pub type Board {
  pub readonly song: Song,
  pub readonly keys: List<Text>,
  pub readonly timings: List<Timing?>,
}
  claim @keys.size == @song.lines.size and @timings.size == @song.lines.size
  claim every i in 0..@keys.size { @keys[i] == words.key(@song.lines[i]) }

  // **In order.** Timed lines never overlap, and leave room in the song for all the others.
  claim every i, slot in @timings {
    if slot is some(timing) {
      i <= timing.heard.span.start
        and timing.heard.span.end + (@timings.size - 1 - i) <= @song.duration_ms
    }
  }
  claim every i in 0..@timings.size {
    every j in i + 1..@timings.size {
      if @timings[i] is some(a) and @timings[j] is some(b) {
        a.heard.span.end + (j - i - 1) <= b.heard.span.start
      }
    }
  }

  // **Nothing outlives its anchors.** Each timing was found between anchors that are still there.
  claim every i, slot in @timings {
    if slot is some(timing) {
      timing.found_in.has_room_for(i, timing.heard.span)
        and stands(timing.found_in, @timings, @song.duration_ms)
    }
  }

  // The same without `stands`, so that a slip there can't leave a timing with no anchor behind it.
  claim every slot in @timings {
    if slot is some(timing) {
      every edge in [timing.found_in.first - 1, timing.found_in.end] {
        if 0 <= edge < @timings.size { @timings[edge] is some(anchor) and anchor.is_anchor }
      }
    }
  }

  // A stretch is timed whole or not at all, so only an anchor is ever beside an untimed line.
  claim every slot in @timings {
    if slot is some(timing) and not timing.is_anchor {
      every j in timing.found_in.first..timing.found_in.end {
        @timings.get(j) is some(some(other))
          and not other.is_anchor
          and other.found_in == timing.found_in
      }
    }
  }

  // **No anchor repeats** in the stretch where it was found. A first anchor's is the whole song.
  claim every i, slot in @timings {
    if slot is some(timing) and timing.is_anchor {
      every j in 0..@keys.size {
        if j != i and timing.found_in.first <= j < timing.found_in.end { @keys[j] != @keys[i] }
      }
    }
  }

// Whether none of the stretch's lines is timed, and its window runs from the anchor before it to
// the anchor after it, or to the song's edges.
pub spec fn Board.is_open(self, stretch: Stretch) -> Bool {
  stretch.end <= @timings.size
    and (every i in stretch.first..stretch.end { @timings[i] is none })
    and if stretch.first == 0 {
      stretch.window.start == 0
    } else {
      @timings[stretch.first - 1] is some(before)
        and before.is_anchor
        and stretch.window.start == before.heard.span.end
    }
    and if stretch.end == @timings.size {
      stretch.window.end == @song.duration_ms
    } else {
      @timings[stretch.end] is some(after)
        and after.is_anchor
        and stretch.window.end == after.heard.span.start
    }
}

// Whether the answer has a span for each of the stretch's lines, in order and inside its window.
pub spec fn fits(stretch: Stretch, answer: [Heard]) -> Bool {
  answer.size == stretch.end - stretch.first
    and stretch.window.start <= answer[0].span.start
    and answer[answer.size - 1].span.end <= stretch.window.end
    and every i in 1..answer.size { answer[i - 1].span.end <= answer[i].span.start }
}

// Whether the sightings are in order inside the stretch, with a millisecond for each other line.
pub spec fn agree(stretch: Stretch, sightings: [Sighting]) -> Bool {
  every i, sighting in sightings {
    span = sighting.heard.span
    stretch.first <= sighting.line < stretch.end
      and span.start - stretch.window.start >= sighting.line - stretch.first
      and stretch.window.end - span.end >= stretch.end - sighting.line - 1
      and if i > 0 {
        earlier = sightings[i - 1]
        span.start - earlier.heard.span.end >= sighting.line - earlier.line - 1 >= 0
      }
  }
}

// Whether no other line of the stretch sounds like this one.
pub spec fn Board.is_alone_in(self, stretch: Stretch, line: Size) -> Bool {
  line < @keys.size and every other, key in @keys {
    if other != line and stretch.first <= other < stretch.end { key != @keys[line] }
  }
}

pub spec fn Board.has_anchor_in(self, stretch: Stretch) -> Bool {
  any line, slot in @timings {
    stretch.first <= line < stretch.end and slot is some(timing) and timing.is_anchor
  }
}

pub fn Board.new(take song: Song) -> Board {
  claim result.song == old song
  claim every slot in result.timings { slot is none }

  keys = song.lines.map(line => words.key(line))
  timings = List<Timing?>.filled(song.lines.size, none)
  Board { song, keys, timings }
}

// Returns each run of untimed lines, in order. They can be worked on independently.
pub fn Board.open_stretches(self) -> List<Stretch> {
  claim every stretch in result { @is_open(stretch) }
  claim every line, slot in @timings {
    if slot is none {
      any stretch in result { stretch.first <= line < stretch.end }
    }
  }

  var open = List<Stretch>(), first: Size = 0, start: Ms = 0
  for line, slot in @timings {
    invariant first <= line and every i in first..line { @timings[i] is none }
    invariant if first == 0 {
      start == 0
    } else {
      @timings[first - 1] is some(last) and start == last.heard.span.end
    }

    invariant every i in 0..first {
      if @timings[i] is none {
        any stretch in open { stretch.first <= i < stretch.end }
      }
    }

    timing = slot else continue
    if first < line {
      open.push(Stretch { first, end: line, window: Span { start, end: timing.heard.span.start } })
    }

    first = line + 1
    start = timing.heard.span.end
  }

  if first < @timings.size {
    open.push(Stretch { first, end: @timings.size, window: Span { start, end: @song.duration_ms } })
  }

  open
}

pub fn Board.is_whole_song(self, stretch: Stretch) -> Bool { stretch.size() == @timings.size }

// Returns the anchors at an open stretch's edges, each with its line.
pub fn Board.anchors_around(self, stretch: Stretch) -> List<(Size, Heard)> {
  var around = List<(Size, Heard)>()
  for line in [stretch.first - 1, stretch.end] {
    if @timings.get(line) is some(some(timing)) { around.push((line, timing.heard)) }
  }

  around
}

// Makes anchors of lines that were located in an open stretch, or else returns false and pins none
// of them. They come all at once so that a long stretch is only searched for repeats once.
pub fn Board.pin(edit self, stretch: Stretch, sightings: [Sighting]) -> Bool {
  claim @song == old @song
  claim result
    == ((old self).is_open(stretch)
      and agree(stretch, sightings)
      and every sighting in sightings { (old self).is_alone_in(stretch, sighting.line) })

  claim if result {
    every sighting in sightings {
      @timings.get(sighting.line) is some(slot)
        and slot == Timing { heard: sighting.heard, is_anchor: true, found_in: stretch }
    }
  }

  claim every i in 0..@timings.size {
    @timings[i] == (old @timings)[i]
      or (result and any sighting in sightings { sighting.line == i })
  }

  // A line that's written twice in the song can't be pinned until there's another anchor.
  claim if result and (every slot in old @timings { slot is none }) {
    every sighting in sightings {
      every other in 0..@song.lines.size {
        other == sighting.line or @song.lines[other] != @song.lines[sighting.line]
      }
    }
  }

  if not is_vacant(stretch, @timings, @song.duration_ms) { return false }
  if not are_in_order(stretch, sightings) { return false }

  repeats = words.repeats(@keys[stretch.first..stretch.end])
  if sightings.any(sighting => repeats[sighting.line - stretch.first]) { return false }

  for done, sighting in sightings {
    invariant every k in 0..done {
      @timings[sightings[k].line]
        == Timing { heard: sightings[k].heard, is_anchor: true, found_in: stretch }
    }

    invariant every i in 0..@timings.size {
      @timings[i] == (old @timings)[i] or any k in 0..done { sightings[k].line == i }
    }

    @timings[sighting.line] = Timing { heard: sighting.heard, is_anchor: true, found_in: stretch }
  }

  true
}

// Whether the stretch's anchors are still there, and none of its lines has been timed.
fn is_vacant(stretch: Stretch, timings: [Timing?], duration: Ms) -> Bool {
  stands(stretch, timings, duration)
    and timings[stretch.first..stretch.end].all(slot => slot is none)
}

// Whether the sightings are in order, and leave room in the stretch for all its other lines.
fn are_in_order(stretch: Stretch, sightings: [Sighting]) -> Bool {
  claim result == agree(stretch, sightings)
  claim if result {
    every j in 0..sightings.size {
      stretch.has_room_for(sightings[j].line, sightings[j].heard.span)
        and every i in 0..j { sightings[i].can_precede(sightings[j]) }
    }
  }

  for done, sighting in sightings {
    if not stretch.has_room_for(sighting.line, sighting.heard.span) { return false }
    if done > 0 and not sightings[done - 1].can_precede(sighting) { return false }
  }

  true
}

// Times all of an open stretch's lines, or else returns false and times none of them.
pub fn Board.fill(edit self, stretch: Stretch, answer: [Heard]) -> Bool {
  claim @song == old @song
  claim result == ((old self).is_open(stretch) and fits(stretch, answer))
  claim every i in 0..@timings.size {
    if result and stretch.first <= i < stretch.end {
      @timings[i]
        == Timing { heard: answer[i - stretch.first], is_anchor: false, found_in: stretch }
    } else {
      @timings[i] == (old @timings)[i]
    }
  }

  if not is_vacant(stretch, @timings, @song.duration_ms) { return false }
  if not is_possible(stretch, answer) { return false }

  for offset, heard in answer {
    // The lines so far have the answer's times, and no other line has changed.
    invariant every i in 0..@timings.size {
      if stretch.first <= i < stretch.first + offset {
        @timings[i]
          == Timing { heard: answer[i - stretch.first], is_anchor: false, found_in: stretch }
      } else {
        @timings[i] == (old @timings)[i]
      }
    }

    @timings[stretch.first + offset] = Timing { heard, is_anchor: false, found_in: stretch }
  }

  true
}

fn is_possible(stretch: Stretch, answer: [Heard]) -> Bool {
  claim result == fits(stretch, answer)
  claim if result {
    every i, heard in answer { stretch.has_room_for(stretch.first + i, heard.span) }
  }

  claim if result {
    every i in 0..answer.size {
      every j in i + 1..answer.size { answer[i].span.end + (j - i - 1) <= answer[j].span.start }
    }
  }

  if answer.size != stretch.size() { return false }

  proof if fits(stretch, answer) { leaves_room(stretch, answer) }

  var reached = stretch.window.start
  for done, heard in answer {
    if heard.span.start < reached { return false }
    if not stretch.has_room_for(stretch.first + done, heard.span) { return false }
    reached = heard.span.end
  }

  true
}

// Each span lasts a millisecond or more, so an answer that fits has room for each of its lines.
proof fn leaves_room(stretch: Stretch, answer: [Heard]) {
  require fits(stretch, answer)
  claim every i in 0..answer.size { stretch.window.start + i <= answer[i].span.start }
  claim every i in 0..answer.size {
    answer[i].span.end + (answer.size - 1 - i) <= stretch.window.end
  }
}

// Whether this board is what's left of `before` when that anchor goes, with all that depended on
// it.
// Nothing else is lost: another line keeps its timing exactly if its own anchors are still there.
pub spec fn Board.is_left_of(self, before: Board, anchor: Int) -> Bool {
  @timings.size == before.timings.size
    and anchor_span(before.timings, anchor) is not none
    and every i in 0..@timings.size {
      if i != anchor
          and before.timings[i] is some(timing)
          and stands(timing.found_in, @timings, @song.duration_ms) {
        @timings[i] == timing
      } else {
        @timings[i] is none
      }
    }
}

// Takes an anchor away, along with every timing that depended on it, directly or through others.
pub fn Board.withdraw(edit self, anchor: Size) {
  require anchor_span(@timings, anchor) is not none
  claim @song == old @song
  claim @timings[anchor] is none
  claim every slot in @timings {
    if slot is some(timing) {
      timing.found_in.first != anchor + 1 and timing.found_in.end != anchor
    }
  }

  claim @is_left_of(old self, anchor)

  @withdraw_all([anchor])
}

// The same for several anchors at once.
pub fn Board.withdraw_all(edit self, anchors: [Size]) {
  require anchors.all(anchor => anchor_span(@timings, anchor) is not none)
  claim @song == old @song
  claim if anchors.size == 0 { @timings == old @timings }
  claim every i in 0..@timings.size {
    if not anchors.has(i)
        and (old @timings)[i] is some(timing)
        and stands(timing.found_in, @timings, @song.duration_ms) {
      @timings[i] == timing
    } else {
      @timings[i] is none
    }
  }

  for done, anchor in anchors {
    invariant @song == old @song and @keys == old @keys and @timings.size == (old @timings).size
    invariant every i in 0..@timings.size {
      if anchors[..done].has(i) { @timings[i] is none } else { @timings[i] == (old @timings)[i] }
    }

    @timings[anchor] = none
  }

  discard_orphans(edit @timings, @song.duration_ms)
}

// Whether the line was timed next to an anchor that's gone.
fn is_orphan(slot: Timing?, timings: [Timing?], duration: Ms) -> Bool {
  slot is some(timing) and not stands(timing.found_in, timings, duration)
}

// Whether `after` is `before` with nothing but orphans taken away.
spec fn lost_only_orphans(before: [Timing?], after: [Timing?], duration: Ms) -> Bool {
  after.size == before.size and every i in 0..after.size {
    after[i] == before[i] or (after[i] is none and is_orphan(before[i], after, duration))
  }
}

// One pass in each direction follows a whole chain of dependents.
fn discard_orphans(edit timings: [Timing?], duration: Ms) {
  claim lost_only_orphans(old timings, timings, duration)
  claim every slot in timings { not is_orphan(slot, timings, duration) }
  claim timings == old timings or any slot in old timings { is_orphan(slot, old timings, duration) }

  while timings.any(slot => is_orphan(slot, timings, duration)) {
    for line in 0..timings.size {
      if is_orphan(timings[line], timings, duration) { timings[line] = none }
    }

    for line in reverse 0..timings.size {
      if is_orphan(timings[line], timings, duration) { timings[line] = none }
    }
  }
}
