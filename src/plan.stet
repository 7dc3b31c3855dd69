// Decides what to ask the aligner about one song, and what to make of its answers. It uses no
// ports, and takes the answers in any order.
import ./album { Song }
import ./anchors { Sighting }
import ./board { Board, Heard, Stretch }

// The aligner is trusted with this many lines at once. A longer stretch is divided if it can be.
pub const max_short_lines = 8

// One line in this many is tried as an anchor, so that two anchors have a short stretch between.
const anchor_spacing = 4

// Below this confidence, a line isn't used as an anchor, and needs a human ear.
pub const min_confidence = 60

// How many times a stretch is asked for, if the answers are impossible.
const max_bad_answers = 3

pub type Task = locate(line: Size) | align
pub data Question { stretch: Stretch, task: Task }

// The lines that the aligner is to find in the stretch's window.
pub fn Question.lines(self, song: Song) -> List<Text> {
  match @task {
    :locate(line) => [song.lines[line]]
    :align => song.lines[@stretch.first..@stretch.end].map(line => Text(line))
  }
}

// Why an answer gave no times.
pub type Setback = no_fit | bad_answer | refused

// After `silence` the question is still open, and should be asked again.
pub type Answer = heard(List<Heard>) | setback(Setback) | silence

// How far an open stretch has got. If nothing is awaited, it's been given up.
type Work {
  awaited: Set<Task> = Set(),
  silent: Set<Task> = Set(),
  tried: Set<Size> = Set(),
  sightings: List<Sighting> = [],
  bad_answers: Int = 0,
  setback: Setback? = none,  // why it couldn't be aligned as a whole
}

pub type Plan { pub readonly board: Board, work: Map<Stretch, Work> = Map() }

pub fn Plan.new(take song: Song) -> Plan { Plan { board: Board.new(song) } }

// Whether an answer to this question would still be of use.
pub fn Plan.awaits(self, question: Question) -> Bool {
  @work.get(question.stretch) is some(work) and work.awaited.has(question.task)
}

// Returns the questions that haven't been handed out yet. Call it first, and after each answer.
pub fn Plan.new_questions(edit self) -> List<Question> {
  var questions = List<Question>(), earlier = replace(edit @work, Map())
  for stretch in @board.open_stretches() {
    var work = earlier.swap_remove(stretch) else Work {}
    if work.awaited.is_empty() {
      for task in @next_tasks(stretch, work) {
        work.awaited.add(task)
        questions.push(Question { stretch, task })
      }
    }

    @work[stretch] = work
  }

  questions
}

fn Plan.next_tasks(self, stretch: Stretch, work: Work) -> List<Task> {
  if work.setback is not none { return [] }

  if @board.is_whole_song(stretch) or stretch.size() > max_short_lines {
    lines = anchors.candidates(@board, stretch, anchor_spacing, work.tried)
    if not lines.is_empty() { return lines.map(line => Task.locate(line)) }
  }

  [:align]
}

// Takes in an answer, unless its question has been overtaken.
pub fn Plan.hear(edit self, question: Question, answer: Answer) {
  if not @awaits(question) { return }

  edit work = @work[question.stretch]
  if answer is :silence {
    work.silent.add(question.task)
  } else {
    work.awaited.swap_remove(question.task)
  }

  match question.task {
    :locate(line) => @hear_location(question.stretch, line, answer)
    :align => @hear_alignment(question.stretch, answer)
  }
}

fn Plan.hear_location(edit self, stretch: Stretch, line: Size, answer: Answer) {
  edit work = @work[stretch]
  work.tried.add(line)
  if answer is :heard([heard]) and heard.confidence >= min_confidence {
    work.sightings.push(Sighting { line, heard })
  }

  // A call that keeps failing mustn't hold up a stretch that can be divided without it.
  if work.silent.has_all(work.awaited) { @pin_sightings(stretch) }
}

fn Plan.pin_sightings(edit self, stretch: Stretch) {
  for sighting in anchors.most_credible(stretch, @work[stretch].sightings) {
    _ = @board.pin(stretch, sighting.line, sighting.heard)
  }
}

fn Plan.hear_alignment(edit self, stretch: Stretch, answer: Answer) {
  match answer {
    :heard(lines) => if not @board.fill(stretch, lines) { @count_bad_answer(stretch) }
    :setback(:bad_answer) => @count_bad_answer(stretch)
    :setback(setback) => @work[stretch].setback = setback
    :silence => {}
  }
}

fn Plan.count_bad_answer(edit self, stretch: Stretch) {
  edit work = @work[stretch]
  work.bad_answers += 1
  if work.bad_answers >= max_bad_answers { work.setback = :bad_answer }
}
