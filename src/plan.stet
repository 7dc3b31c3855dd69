// Decides what to ask the aligner about one song, and what to make of its answers. It uses no
// ports, and takes the answers in any order.
import ./album { Song }
import ./anchors
import ./board { Board, Heard, Sighting, Stretch, fits }

// The aligner is trusted with this many lines at once. A longer stretch is divided if it can be.
pub const max_short_lines = 8

// One line in this many is tried as an anchor, so that two anchors have a short stretch between.
const anchor_spacing = 4

// Below this confidence, a line isn't used as an anchor, and needs a human ear.
pub const min_confidence = 60

// How many times a stretch is asked for, if the answers are impossible.
const max_bad_answers = 3

// How often a question gets silence before other lines are sought too. It's still asked again.
const max_silences = 3

// How many anchors one line may cost. If it still doesn't fit, it probably isn't sung as written.
const max_misfits = 3

pub type Task = locate(line: Size) | align
pub data Question { stretch: Stretch, task: Task }

// The lines that the aligner is to find in the stretch's window.
pub fn Question.lines(self, song: Song) -> List<Text> {
  claim match @task {
    :locate(line) => result.size == 1 and result[0] == song.lines[line]
    :align => result.size == @stretch.end - @stretch.first
      and every i, text in result { text == song.lines[@stretch.first + i] }
  }

  match @task {
    :locate(line) => [song.lines[line]]
    :align => song.lines[@stretch.first..@stretch.end].map(line => Text(line))
  }
}

// Why an answer gave no times.
pub type Setback = no_fit | bad_answer | refused

// After `silence` the question is still open, and should be asked again.
pub type Answer = heard(List<Heard>) | setback(Setback) | silence

pub data Exchange { question: Question, answer: Answer }

// Whether this answer gave these times for this line, when it was sought in this stretch's window.
pub spec fn Exchange.gave(self, stretch: Stretch, line: Int, heard: Heard) -> Bool {
  @question.stretch == stretch and @answer is :heard(lines) and match @question.task {
    :locate(sought) => line == sought and lines.size == 1 and lines[0] == heard
    :align => lines.size == stretch.end - stretch.first
      and stretch.first <= line < stretch.end
      and lines[line - stretch.first] == heard
  }
}

pub spec fn was_given(history: [Exchange], stretch: Stretch, line: Int, heard: Heard) -> Bool {
  any exchange in history { exchange.gave(stretch, line, heard) }
}

// How far an open stretch has got. If nothing is awaited, it's been given up.
type Work {
  awaited: Set<Task> = Set(),
  silences: Map<Task, Int> = Map(),
  tried: Set<Size> = Set(),
  sightings: List<Sighting> = [],
  bad_answers: Int = 0,
  setback: Setback? = none,  // why it couldn't be aligned as a whole
}

// Whether every question that's awaited has had silence this many times.
fn Work.is_silent(self, times: Int) -> Bool {
  @awaited.all(task => (@silences.get(task) else 0) >= times)
}

pub type Plan {
  pub readonly board: Board,
  work: Map<Stretch, Work> = Map(),

  // These lines are only located again as a last resort, since the aligner may repeat its mistake.
  pub readonly withdrawn: Set<Size> = Set(),

  // For each line, how often it was inside a stretch that didn't fit, and how often at its edge.
  misfits: List<Int>,
  strikes: List<Int>,

  // Each answer that came while its question was awaited.
  pub readonly history: ProofOnly<List<Exchange>> = proof_only([]),
}
  claim @misfits.size == @board.timings.size and @strikes.size == @board.timings.size
  claim every stretch, _ in @work { stretch.end <= @board.timings.size }

  // **Nothing is made up.** Every time that's kept was given for that line, in that window.
  claim every line, slot in @board.timings {
    if slot is some(timing) { was_given(@history, timing.found_in, line, timing.heard) }
  }

  claim every stretch, work in @work { work.is_backed_by(@history, stretch) }

  // A line is never even sought in a stretch where it repeats.
  claim every stretch, work in @work { work.seeks_no_repeat(@board, stretch) }

spec fn Work.is_backed_by(self, history: [Exchange], stretch: Stretch) -> Bool {
  every sighting in @sightings { was_given(history, stretch, sighting.line, sighting.heard) }
}

spec fn Work.seeks_no_repeat(self, board: Board, stretch: Stretch) -> Bool {
  (every task in @awaited { task.seeks_no_repeat(board, stretch) })
    and every sighting in @sightings { board.is_alone_in(stretch, sighting.line) }
}

pub spec fn Task.seeks_no_repeat(self, board: Board, stretch: Stretch) -> Bool {
  if self is :locate(line) {
    stretch.first <= line < stretch.end and board.is_alone_in(stretch, line)
  }
}

// Whether every stretch that's being worked on is still open. That's so after `new_questions`.
pub spec fn Plan.is_current(self) -> Bool {
  every stretch, _ in @work { @board.is_open(stretch) }
}

// Whether the line is being asked about, or has been given up for a reason.
pub spec fn Plan.covers(self, line: Int) -> Bool {
  any stretch, work in @work {
    stretch.first <= line < stretch.end and (work.awaited.size > 0 or work.setback is not none)
  }
}

pub fn Plan.new(take song: Song) -> Plan {
  claim result.board.song == old song
  claim result.history.size == 0
  claim every count in result.misfits { count == 0 }

  zeros = List.filled(song.lines.size, 0)
  Plan { board: Board.new(song), misfits: zeros, strikes: zeros }
}

// Whether an answer to this question would still be of use.
pub fn Plan.awaits(self, question: Question) -> Bool {
  @work.get(question.stretch) is some(work) and work.awaited.has(question.task)
}

pub fn Plan.is_finished(self) -> Bool { @work.all((_, work) => work.awaited.is_empty()) }

// For each line that was given up on, returns why.
pub fn Plan.setbacks(self) -> List<Setback?> {
  claim result.size == @board.timings.size

  var reasons = List<Setback?>.filled(@board.timings.size, none)
  for stretch, work in @work {
    if not work.awaited.is_empty() { continue }
    for line in stretch.first..stretch.end { reasons[line] = work.setback }
  }

  reasons
}

// Returns the questions that haven't been handed out yet. Call it first, and after each answer.
pub fn Plan.new_questions(edit self) -> List<Question> {
  claim @board == old @board and @misfits == old @misfits and @history == old @history
  claim @is_current()
  claim every line, slot in @board.timings {
    if slot is none { @covers(line) }
  }

  var questions = List<Question>(), earlier = replace(edit @work, Map())
  stretches = @board.open_stretches()
  for done, stretch in stretches {
    invariant @board == old @board and @misfits == old @misfits and @strikes == old @strikes
    invariant @history == old @history
    invariant every known, work in earlier { work.is_backed_by(@history, known) }
    invariant every known, work in @work { work.is_backed_by(@history, known) }
    invariant every known, work in earlier { work.seeks_no_repeat(@board, known) }
    invariant every known, work in @work {
      work.seeks_no_repeat(@board, known)
        and @board.is_open(known)
        and (work.awaited.size > 0 or work.setback is not none)
    }

    invariant every i in 0..done { @work.has(stretches[i]) }

    var work = earlier.swap_remove(stretch) else Work {}
    tasks = @next_tasks(stretch, work)
    work.awaited.extend(tasks)
    questions.append(tasks.map(task => Question { stretch, task }))
    prove if tasks.size > 0 { work.awaited.has(tasks[0]) }

    prove work.seeks_no_repeat(@board, stretch)
    prove work.awaited.size > 0 or work.setback is not none
    @work[stretch] = work
  }

  questions
}

fn Plan.next_tasks(self, stretch: Stretch, work: Work) -> List<Task> {
  claim every task in result { task.seeks_no_repeat(@board, stretch) }
  claim result.size > 0 or work.awaited.size > 0 or work.setback is not none

  is_idle = work.awaited.is_empty()
  lines = if is_idle { @lines_to_locate(stretch, work) } else { @ways_around(stretch, work) }
  if is_idle and lines.is_empty() and work.setback is none { return [:align] }
  lines.map(line => Task.locate(line))
}

// If all of a stretch's calls keep failing, other lines may still divide it. The aligner may only
// be down, though, so this is no reason to risk a line that was withdrawn or that nearly repeats.
fn Plan.ways_around(self, stretch: Stretch, work: Work) -> List<Size> {
  if stretch.size() == 1 or not work.is_silent(max_silences) { return [] }
  passed_over = work.tried.union(@withdrawn)
  anchors.candidates(@board, stretch, anchor_spacing, passed_over, may_use_twins: false)
}

fn Plan.lines_to_locate(self, stretch: Stretch, work: Work) -> List<Size> {
  passed_over = work.tried.union(@withdrawn)
  if work.setback is none {
    is_ready = stretch.size() <= max_short_lines and not @board.is_whole_song(stretch)
    if is_ready { return [] }

    // After a misfit, another line that nearly repeats would likely be misheard in the same way.
    may_use_twins = @misfits[stretch.first..stretch.end].all(count => count == 0)
    return anchors.candidates(@board, stretch, anchor_spacing, passed_over, may_use_twins)
  }

  // It can't be aligned whole, so save what can be found a line at a time. Withdrawn lines come
  // last, when their window is as narrow as it will get.
  if stretch.size() == 1 { return [] }
  lines = anchors.candidates(@board, stretch, 1, passed_over)
  if lines.is_empty() { anchors.candidates(@board, stretch, 1, work.tried) } else { lines }
}

// Takes in an answer, unless its question has been overtaken.
pub fn Plan.hear(edit self, question: Question, answer: Answer) {
  spec stretch = question.stretch
  spec is_live = old @awaits(question) and (old @board).is_open(stretch)
  spec is_misfit = old @awaits(question) and question.task is :align and answer == :setback(:no_fit)

  claim @board.song == old @board.song

  claim if old @awaits(question) { @history == old @history + [Exchange { question, answer }] }

  // A late answer can't bring back a timing, or do anything else.
  claim if not old @awaits(question) { identical(self, old self) }

  // An alignment that fits is taken.
  claim if is_live
      and question.task is :align
      and answer is :heard(lines)
      and fits(stretch, lines) {
    every i, heard in lines {
      @board.timings[stretch.first + i] is some(timing) and timing.heard == heard
    }
  }

  // A sure sighting is kept. If it has room, and ends its round, the stretch gets an anchor.
  claim if is_live
      and question.task is :locate(line)
      and answer is :heard([heard])
      and heard.confidence >= 60 {
    @work.get(stretch) is some(work)
      and work.sightings.has(Sighting { line, heard })
      and if work.awaited.size == 0 and stretch.has_room_for(line, heard.span) {
        @board.has_anchor_in(stretch)
      }
  }

  // A stretch that doesn't fit costs one of its anchors, until one of its lines has cost three.
  claim if is_live
      and is_misfit
      and stretch.size() < @board.timings.size
      and (every line in stretch.first..stretch.end { (old @misfits)[line] < 3 }) {
    any edge in [stretch.first - 1, stretch.end] {
      @board.is_left_of(old @board, edge) and @withdrawn.has(edge)
    }
  }

  claim every line, count in @misfits {
    count
      == (old @misfits)[line]
        + if is_misfit and stretch.first <= line < stretch.end { 1 } else { 0 }
  }

  // Nothing else ever costs a timing.
  claim if not is_misfit {
    every line, slot in old @board.timings { slot is none or @board.timings[line] == slot }
  }

  if not @awaits(question) { return }

  @history = proof_only(@history + [Exchange { question, answer }])
  edit work = @work[question.stretch]
  if answer is :silence {
    work.silences.increment(question.task)
  } else {
    work.awaited.swap_remove(question.task)
  }

  match question.task {
    :locate(line) => @hear_location(question.stretch, line, answer)
    :align => @hear_alignment(question.stretch, answer)
  }
}

fn Plan.hear_location(edit self, stretch: Stretch, line: Size, answer: Answer) {
  proved require Task.locate(line).seeks_no_repeat(@board, stretch)
  proved require @history.has(Exchange {
    question: Question { stretch, task: :locate(line) },
    answer,
  })

  edit work = @work[stretch]
  work.tried.add(line)
  if answer is :heard([heard]) and heard.confidence >= min_confidence {
    work.sightings.push(Sighting { line, heard })
  }

  // A call that keeps failing mustn't hold up a stretch that can be divided without it.
  if work.is_silent(1) { @pin_sightings(stretch) }
}

// For when time is up: pins the lines that have been located, without waiting for the others.
pub fn Plan.stop(edit self) {
  claim @board.song == old @board.song and @history == old @history
  claim every line, slot in old @board.timings { slot is none or @board.timings[line] == slot }

  for stretch in @work.keys() { @pin_sightings(stretch) }
}

fn Plan.pin_sightings(edit self, stretch: Stretch) {
  claim identical(self, Plan { ..old self, board: @board })
  claim @board.song == old @board.song
  claim every line, slot in old @board.timings { slot is none or @board.timings[line] == slot }
  claim if (old @board).is_open(stretch)
      and @work.get(stretch) is some(work)
      and work.sightings.any(sighting => stretch.has_room_for(sighting.line, sighting.heard.span)) {
    @board.has_anchor_in(stretch)
  }

  believed = anchors.most_credible(stretch, @work[stretch].sightings)
  if not believed.is_empty() { _ = @board.pin(stretch, believed) }
}

fn Plan.hear_alignment(edit self, stretch: Stretch, answer: Answer) {
  proved require @history.has(Exchange { question: Question { stretch, task: :align }, answer })

  match answer {
    :heard(lines) => if not @board.fill(stretch, lines) { @count_bad_answer(stretch) }
    :setback(:bad_answer) => @count_bad_answer(stretch)
    :setback(:no_fit) => @resolve_misfit(stretch)
    :setback(:refused) => @work[stretch].setback = :refused
    :silence => {}
  }
}

fn Plan.count_bad_answer(edit self, stretch: Stretch) {
  edit work = @work[stretch]
  work.bad_answers += 1
  if work.bad_answers >= max_bad_answers { work.setback = :bad_answer }
}

// The lines don't fit between their anchors, so one of those is probably wrong. This withdraws the
// one that's been beside more misfits, or else the one that the aligner was less sure of.
fn Plan.resolve_misfit(edit self, stretch: Stretch) {
  for line in stretch.first..stretch.end { @misfits[line] += 1 }
  are_words_at_fault = @misfits[stretch.first..stretch.end].any(count => count > max_misfits)

  suspects = @board.anchors_around(stretch)
  if are_words_at_fault or suspects.is_empty() {
    @work[stretch].setback = :no_fit
    return
  }

  for (line, _) in suspects { @strikes[line] += 1 }
  (weakest, _) = suspects.min_by(((line, heard)) => (-@strikes[line], heard.confidence))
    else panic("there's a suspect")
  @board.withdraw(weakest)
  @withdrawn.add(weakest)
}
