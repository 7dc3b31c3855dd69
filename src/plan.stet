// Decides what to ask the aligner about one song, and what to make of its answers. It uses no
// ports, and takes the answers in any order.
import ./album { Song }
import ./anchors
import ./board { Board, Heard, Sighting, Stretch }

// The aligner is trusted with this many lines at once. A longer stretch is divided if it can be.
pub const max_short_lines = 8

// One line in this many is tried as an anchor, so that two anchors have a short stretch between.
const anchor_spacing = 4

// Below this confidence, a line isn't used as an anchor, and needs a human ear.
pub const min_confidence = 60

// How many times a stretch is asked for, if the answers are impossible.
const max_bad_answers = 3

// How many anchors one line may cost. If it still doesn't fit, it probably isn't sung as written.
const max_misfits = 3

pub type Task = locate(line: Size) | align
pub data Question { stretch: Stretch, task: Task }

// The lines that the aligner is to find in the stretch's window.
pub fn Question.lines(self, song: Song) -> List<Text> {
  match @task {
    :locate(line) => [song.lines[line]]
    :align => song.lines[@stretch.first..@stretch.end].map(line => Text(line))
  }
}

// Why an answer gave no times.
pub type Setback = no_fit | bad_answer | refused

// After `silence` the question is still open, and should be asked again.
pub type Answer = heard(List<Heard>) | setback(Setback) | silence

// How far an open stretch has got. If nothing is awaited, it's been given up.
type Work {
  awaited: Set<Task> = Set(),
  silent: Set<Task> = Set(),
  tried: Set<Size> = Set(),
  sightings: List<Sighting> = [],
  bad_answers: Int = 0,
  setback: Setback? = none,  // why it couldn't be aligned as a whole
}

pub type Plan {
  pub readonly board: Board,
  work: Map<Stretch, Work> = Map(),

  // These lines are only located again as a last resort, since the aligner may repeat its mistake.
  pub readonly withdrawn: Set<Size> = Set(),

  // For each line, how often it was inside a stretch that didn't fit, and how often at its edge.
  misfits: List<Int>,
  strikes: List<Int>,
}

pub fn Plan.new(take song: Song) -> Plan {
  zeros = List.filled(song.lines.size, 0)
  Plan { board: Board.new(song), misfits: zeros, strikes: zeros }
}

// Whether an answer to this question would still be of use.
pub fn Plan.awaits(self, question: Question) -> Bool {
  @work.get(question.stretch) is some(work) and work.awaited.has(question.task)
}

pub fn Plan.is_finished(self) -> Bool { @work.all((_, work) => work.awaited.is_empty()) }

// For each line that was given up on, returns why.
pub fn Plan.setbacks(self) -> List<Setback?> {
  claim result.size == @board.timings.size

  var reasons = List<Setback?>.filled(@board.timings.size, none)
  for stretch, work in @work {
    if not work.awaited.is_empty() { continue }
    for line in stretch.first..stretch.end { reasons[line] = work.setback }
  }

  reasons
}

// Returns the questions that haven't been handed out yet. Call it first, and after each answer.
pub fn Plan.new_questions(edit self) -> List<Question> {
  var questions = List<Question>(), earlier = replace(edit @work, Map())
  for stretch in @board.open_stretches() {
    var work = earlier.swap_remove(stretch) else Work {}
    if work.awaited.is_empty() {
      for task in @next_tasks(stretch, work) {
        work.awaited.add(task)
        questions.push(Question { stretch, task })
      }
    }

    @work[stretch] = work
  }

  questions
}

fn Plan.next_tasks(self, stretch: Stretch, work: Work) -> List<Task> {
  lines = @lines_to_locate(stretch, work)
  if lines.is_empty() and work.setback is none { return [:align] }
  lines.map(line => Task.locate(line))
}

fn Plan.lines_to_locate(self, stretch: Stretch, work: Work) -> List<Size> {
  passed_over = work.tried.union(@withdrawn)
  if work.setback is none {
    is_ready = stretch.size() <= max_short_lines and not @board.is_whole_song(stretch)
    return if is_ready {
      []
    } else {
      anchors.candidates(@board, stretch, anchor_spacing, passed_over)
    }
  }

  // It can't be aligned whole, so save what can be found a line at a time. Withdrawn lines come
  // last, when their window is as narrow as it will get.
  if stretch.size() == 1 { return [] }
  lines = anchors.candidates(@board, stretch, 1, passed_over)
  if lines.is_empty() { anchors.candidates(@board, stretch, 1, work.tried) } else { lines }
}

// Takes in an answer, unless its question has been overtaken.
pub fn Plan.hear(edit self, question: Question, answer: Answer) {
  if not @awaits(question) { return }

  edit work = @work[question.stretch]
  if answer is :silence {
    work.silent.add(question.task)
  } else {
    work.awaited.swap_remove(question.task)
  }

  match question.task {
    :locate(line) => @hear_location(question.stretch, line, answer)
    :align => @hear_alignment(question.stretch, answer)
  }
}

fn Plan.hear_location(edit self, stretch: Stretch, line: Size, answer: Answer) {
  edit work = @work[stretch]
  work.tried.add(line)
  if answer is :heard([heard]) and heard.confidence >= min_confidence {
    work.sightings.push(Sighting { line, heard })
  }

  // A call that keeps failing mustn't hold up a stretch that can be divided without it.
  if work.silent.has_all(work.awaited) { @pin_sightings(stretch) }
}

// For when time is up: pins the lines that have been located, without waiting for the others.
pub fn Plan.stop(edit self) {
  for stretch in @work.keys() { @pin_sightings(stretch) }
}

fn Plan.pin_sightings(edit self, stretch: Stretch) {
  believed = anchors.most_credible(stretch, @work[stretch].sightings)
  if not believed.is_empty() { _ = @board.pin(stretch, believed) }
}

fn Plan.hear_alignment(edit self, stretch: Stretch, answer: Answer) {
  match answer {
    :heard(lines) => if not @board.fill(stretch, lines) { @count_bad_answer(stretch) }
    :setback(:bad_answer) => @count_bad_answer(stretch)
    :setback(:no_fit) => @resolve_misfit(stretch)
    :setback(:refused) => @work[stretch].setback = :refused
    :silence => {}
  }
}

fn Plan.count_bad_answer(edit self, stretch: Stretch) {
  edit work = @work[stretch]
  work.bad_answers += 1
  if work.bad_answers >= max_bad_answers { work.setback = :bad_answer }
}

// The lines don't fit between their anchors, so one of those is probably wrong. This withdraws the
// one that's been beside more misfits, or else the one that the aligner was less sure of.
fn Plan.resolve_misfit(edit self, stretch: Stretch) {
  for line in stretch.first..stretch.end { @misfits[line] += 1 }
  are_words_at_fault = @misfits[stretch.first..stretch.end].any(count => count > max_misfits)

  suspects = @board.anchors_around(stretch)
  if are_words_at_fault or suspects.is_empty() {
    @work[stretch].setback = :no_fit
    return
  }

  for (line, _) in suspects { @strikes[line] += 1 }
  (weakest, _) = suspects.min_by(((line, heard)) => (-@strikes[line], heard.confidence))
    else panic("there's a suspect")
  @board.withdraw(weakest)
  @withdrawn.add(weakest)
}
