// A person's own comparisons in an open round.
import calls { Edit, Seen }
import server/backend { Tx, User }
import server/private_rows { Private }
import ../share/comparing { Answer, Reference, Verdict }
import ../share/days { Days }
import ../share/ranges { Range }
import ../share/refusals { range_changed }
import ./access
import ./rounds { Brief }
import ./state { Entry, Estimate, Note, State }

// The two tasks that someone is shown. An answer brings this back, so it's never taken to be about
// anything else.
pub data Question { round_id: Text, new_task: Brief, finished_task: Reference }

// Where someone's answers have left a finished task.
pub type Standing = shorter | longer | skipped | current | undecided

pub data Placed { key id: Text, days: Days, standing: Standing }

// `question` is none when there's nothing left to ask. `shelf` has the shortest task first.
pub data MyEstimate {
  question: Question?,
  answers: List<Answer>,
  range: Range,
  shelf: List<Placed>,
  note: Note,
  is_done: Bool,
}

fn next_question(db: State, round_id: Str, answers: [Answer]) -> Question? {
  finished_task = try comparing.next_task(access.open_shelf(db, round_id), answers)
  Question { round_id, new_task: Brief(access.round(db, round_id)), finished_task }
}

fn place_tasks(shelf: [Reference], answers: [Answer]) -> List<Placed> {
  (range, next) = (comparing.range_of(answers), comparing.next_task(shelf, answers))
  shelf.sorted_by(task => task.days).map(task => {
    standing = if task == next { Standing.current } else { standing_of(task, answers, range) }
    Placed { id: task.id, days: task.days, standing }
  })
}

fn standing_of(task: Reference, answers: [Answer], range: Range) -> Standing {
  if answers.has(Answer { task, verdict: :skipped }) { return :skipped }
  if range.low is some(low) and task.days <= low { return :shorter }
  if range.high is some(high) and task.days >= high { return :longer }
  :undecided
}

// It's none once the round has closed.
export query mine(user: User, db: State, round_id: Text) -> MyEstimate? {
  spec stage = db.rounds.row(round_id)?.stage
  spec own = access.own_estimate(db, user, round_id)
  claim succeeds == (stage is not none)

  // People are shown their own answers, the range that those make, and the task that comes next.
  claim if succeeds and stage is some(:open(tasks)) {
    result is some(shown)
      and shown.answers == own.answers
      and shown.note == own.note
      and shown.range == comparing.range_of(own.answers)
      and shown.question?.finished_task == comparing.next_task(tasks, own.answers)
  }

  :open(shelf) = access.round(db, round_id).stage else return none
  Estimate { answers, note, .. } = access.own_estimate(db, user, round_id)
  MyEstimate {
    question: next_question(db, round_id, answers),
    answers,
    range: comparing.range_of(answers),
    shelf: place_tasks(shelf, answers),
    note,
    is_done: access.progress(db, round_id, user.id) is :done,
  }
}

export mutation answer(
  user: User,
  edit db: State,
  edit tx: Tx,
  seen: Seen<Question>,
  verdict: Verdict,
) {
  spec id = seen.value.round_id
  spec was = access.own_estimate(old db, user, id)

  // An answer is taken just if its round is open, and it's about the person's next question.
  claim succeeds == is_next(old db, seen.value, was.answers)

  // It's added to their earlier ones, as it was given.
  claim if succeeds and tx.user_id == user.id {
    access.own_estimate(db, user, id).answers
      == was.answers + [Answer { task: seen.value.finished_task, verdict }]
  }

  claim if succeeds { shows_only(old db, db, (id, tx.user_id), is_done: false) }

  round_id = seen.value.round_id
  var estimate = access.own_estimate(db, user, round_id)
  question = next_question(db, round_id, estimate.answers)
    else fail calls.invalid("You've already made every comparison in this round.")
  seen.check_unchanged(
    question,
    message: "The comparison has changed since you saw it. Please look again.",
  )

  // allow(slow-guard): it only compares one person's answers in one round.
  estimate.answers.push(Answer { task: question.finished_task, verdict })
  save(edit db, tx, round_id, estimate, is_done: false)
}

// Takes back the answer about one task. The later ones go too, since it chose their questions.
export mutation take_back(user: User, edit db: State, edit tx: Tx, round_id: Text, task_id: Text) {
  spec was = access.own_estimate(old db, user, round_id).answers

  // It drops that answer and those after it, and leaves the earlier ones.
  claim succeeds == (is_open(old db, round_id) and was.any(it => it.task.id == task_id))
  claim if succeeds and tx.user_id == user.id {
    was.find_where(it => it.task.id == task_id) is some(kept)
      and access.own_estimate(db, user, round_id).answers == was[..kept]
  }

  claim if succeeds {
    shows_only(old db, db, (round_id, tx.user_id), is_done: false)
  }

  _ = access.open_shelf(db, round_id)
  var estimate = access.own_estimate(db, user, round_id)
  position = estimate.answers.find_where(it => it.task.id == task_id)
    else fail calls.invalid("You've already taken that answer back.")
  estimate.answers.truncate(position)
  save(edit db, tx, round_id, estimate, is_done: false)
}

// Tells the team that this person is done. Their range counts whether they do this or not.
// `seen` is the range that was on their screen, since they may have redone it on another device.
export mutation hand_in(
  user: User,
  edit db: State,
  edit tx: Tx,
  round_id: Text,
  seen: Seen<Range>,
  note: Edit<Note>,
) -> Note {
  spec was = access.own_estimate(old db, user, round_id)

  // Nobody is done, or has a note saved, for a range other than the one that they were shown.
  claim if succeeds and tx.user_id == user.id {
    comparing.range_of(access.own_estimate(db, user, round_id).answers) == seen.value
  }

  claim if fails { identical(db, old db) }

  // It takes a finished range, and leaves that as it is.
  claim if succeeds { is_open(old db, round_id) and was.is_complete }
  claim if succeeds and tx.user_id == user.id {
    access.own_estimate(db, user, round_id) is Estimate { answers, note: saved, .. }
      and answers == was.answers
      and saved == result
  }

  claim if succeeds {
    shows_only(old db, db, (round_id, tx.user_id), is_done: true)
  }

  _ = access.open_shelf(db, round_id)
  var estimate = access.own_estimate(db, user, round_id)
  seen.check_unchanged(comparing.range_of(estimate.answers), message: range_changed)
  if not estimate.is_complete { fail calls.invalid("You still have a comparison to make.") }
  estimate.note = note.over(estimate.note)
  save(edit db, tx, round_id, estimate, is_done: true)
  estimate.note
}

fn save(edit db: State, tx: Tx, round_id: Str, take estimate: Estimate, is_done: Bool) {
  // A range is marked as finished just if there's nothing left to ask.
  claim if succeeds {
    db.rounds.row(round_id)?.stage is some(:open(shelf))
      and db.entries.row((round_id, tx.user_id)) == Entry {
        estimate: Frozen.of(Private(tx.user_id, Estimate {
          ..old estimate,
          is_complete: comparing.next_task(shelf, old estimate.answers) is none,
        })),
        is_done,
      }
  }

  estimate.is_complete = next_question(db, round_id, estimate.answers) is none
  db.entries.put((round_id, tx.user_id), Entry {
    estimate: Frozen.of(Private(tx.user_id, estimate)),
    is_done,
  })
}

spec fn is_open(db: State, round_id: Str) -> Bool {
  db.rounds.row(round_id)?.stage is some(:open(_))
}

// Whether this is what someone who has given `answers` should be asked, in an open round.
spec fn is_next(db: State, question: Question, answers: [Answer]) -> Bool {
  round = db.rounds.row(question.round_id) else return false
  round.stage is :open(shelf)
    and question.finished_task == comparing.next_task(shelf, answers)
    and question.new_task == Brief { title: round.title, details: round.details }
}

// Whether all that changed is one entry, whose public part says `is_done` whatever is inside it.
spec fn shows_only(was: State, now: State, key: (Text, Text), is_done: Bool) -> Bool {
  identical(now, State { ..was, entries: now.entries })
    and now.entries.differs_only_at(was.entries, key)
    and now.entries.row(key)?.is_done == is_done
}
