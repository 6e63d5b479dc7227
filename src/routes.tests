// Plays generated steps on the server and on a plain model of NOTES.md, and compares what each
// person is sent after every step. The model works out its own questions and ranges.
import calls { Edit, Seen }
import server/scenarios { Reply, TestClient, kill, start }
import ../share/agreement { Agreement }
import ../share/comparing { Verdict }
import ../share/days { Days }
import ../share/ranges { Range }
import ../share/totals { Effort }
import ./access { Progress }
import ./account { joined }
import ./helpers {
  close_round, create_plan, delete_round, estimate_of, give_answers, is_accepted, lead_with_shelf,
  post_round, record_days, recording_days, redo,
}
import ./main { play }
import ./plans
import ./rounds { Brief }
import ./search

type Who = lee | ann | bo
type Slot = first | second  // Two rounds run side by side.
type Position = Int where 0 <= it <= 2

type Step =
  | say(Who, Verdict)
  | say_to_the_end(Who, Verdict)
  | redo(Who, Position)
  | hand_in(Who)
  | reword
  | close
  | record_days(is_cleared: Bool)
  | delete_and_post
  | restart

type Steps = List<(Slot, Step)> where it.size <= 24

data Part { said: List<(Days, Verdict)> = [], progress: Progress = :not_started, note: Text = "" }

fn Part.revealed_note(self) -> Text {
  if @progress is :done { @note } else { "" }
}

data PlainRound {
  id: Text,
  shelf: List<Days>,                            // shortest first
  parts: List<Part> = List.filled(3, Part {}),  // by Who
  is_closed: Bool = false,
  took: Days? = none,
}

// Returns the days of the task that comes next, and the range so far.
fn PlainRound.standing(self, who: Who) -> (Days?, Range) {
  var left = copy @shelf, range = Range {}
  for (days, verdict) in @parts[Int(who)].said {
    match verdict {
      :bigger => {
        range.low = days
        left.retain(other => other > days)
      }
      :smaller => {
        range.high = days
        left.retain(other => other < days)
      }
      :skipped => _ = left.remove(left.size / 2)
    }
  }

  (left.get(left.size / 2), range)
}

// Returns false if they have nothing to answer.
fn PlainRound.say(edit self, client: TestClient, who: Who, verdict: Verdict) -> Bool {
  if @is_closed { return false }
  days = @standing(who).0 else return false
  give_answers(client, @id, [verdict])
  @parts[Int(who)].said.push((days, verdict))
  @parts[Int(who)].progress = :comparing
  true
}

fn PlainRound.take_step(edit self, edit shelf_days: List<Days>, clients: [TestClient], step: Step) {
  (lee, id) = (clients[0], copy @id)
  match step {
    :say(who, verdict) => _ = @say(clients[Int(who)], who, verdict)
    :say_to_the_end(who, verdict) => while @say(clients[Int(who)], who, verdict) {}
    :redo(who, position) => if not @is_closed and position < @parts[Int(who)].said.size {
      client = clients[Int(who)]
      client.send(Server.estimates.take_back(id, estimate_of(client, id).answers[position].task.id))
      @parts[Int(who)].said.truncate(position)
      @parts[Int(who)].progress = :comparing
    }
    :hand_in(who) => {
      refusal: Str? = if @is_closed {
        "has closed"
      } else if @standing(who).0 is not none {
        "still have a comparison"
      } else {
        none
      }

      seen = Seen.of(@standing(who).1)
      edit part = @parts[Int(who)]
      note = "{part.note} From {who.name}."
      if is_accepted(
        clients[Int(who)].post_call(Server.estimates.hand_in(id, seen, Edit.of(part.note, note))),
        refusal,
      ) {
        part = Part { ..part, progress: :done, note }
      }
    }
    :reword => {
      brief = lee.send(Server.rounds.one(id)).brief
      reply =
        lee.post_call(Server.rounds.reword(id, Edit.of(brief, Brief { title: "{brief.title}!" })))
      _ = is_accepted(
        reply,
        if @parts.any(part => part.progress != :not_started) { "already answered" } else { none },
      )
    }
    :close => if not @is_closed {
      close_round(lee, id)
      @is_closed = true
    }
    :record_days(is_cleared) => {
      // The usual shelf has a task of 5 days, so later rounds have a tie.
      took: Days? = if is_cleared { none } else { 5 }
      reply = lee.post_call(recording_days(id, took, was: @took))
      if is_accepted(reply, if @is_closed { none } else { "Close the round before" }) {
        if @took is not none { _ = shelf_days.pop() }
        if took is some(days) { shelf_days.push(days) }
        @took = took
      }
    }
    :delete_and_post => {
      delete_round(lee, id)
      self = post_and_plan(lee, shelf_days.sorted())
    }
    :restart => {
      kill()
      start([])
    }
  }
}

// Adds the new round to the only plan.
fn post_and_plan(lee: TestClient, shelf: List<Days>) -> PlainRound {
  id = post_round(lee, "SSO")
  lee.send(Server.plans.add_task(lee.send(Server.plans.list())[0].id, id, none))
  PlainRound { id, shelf }
}

fn PlainRound.effort(self) -> Effort {
  if @took is some(days) { return :took(days) }
  if @is_closed and @planning_range() is some(range) { :estimated(range) } else { :not_estimated }
}

// With only three people, no end is set aside. So an unfinished range that's cut down to the
// finished ones adds nothing to them, and only one that stays whole matters.
fn PlainRound.planning_range(self) -> Range? {
  counted = Who.all.map(who => @standing(who)).filter(((_, range)) => range != Range {})
  ranges = counted.map(it => it.1)
  finished =
    plain_span(counted.filter(it => it.0 is none).map(it => it.1)) else return plain_span(ranges)
  plain_span([finished] + ranges.filter(it => is_below(it, finished) or is_below(finished, it)))
}

fn is_below(lower: Range, upper: Range) -> Bool {
  lower.high is some(high) and upper.low is some(low) and high <= low
}

fn plain_span(ranges: [Range]) -> Range? {
  if ranges.is_empty() { return none }
  (lows, highs) = (ranges.filter_map(it => it.low), ranges.filter_map(it => it.high))
  Range {
    low: if lows.size == ranges.size { lows.min() } else { none },
    high: if highs.size == ranges.size { highs.max() } else { none },
  }
}

// Every note has "From" in it, and no title does.
fn PlainRound.compare_search(self, client: TestClient, who: Who) {
  notes = [Who.ann, :bo, :lee]
    .filter(it => @parts[Int(it)].progress is :done and (@is_closed or it == who))
    .map(it => (Text(it.name), @parts[Int(it)].note))
  found = client.send(Server.search.find("from")) else panic("the phrase isn't blank")
  listed = found.rounds.filter(it => it.id == @id)
  expect found.count == found.rounds.size and listed.size == min(notes.size, 1)
  for round in listed {
    expect round.is_open != @is_closed and round.notes.map(it => (it.name, it.text)) == notes
  }
}

fn PlainRound.compare(self, client: TestClient, who: Who) {
  @compare_search(client, who)

  // The admin is listed first, and never answers.
  expect client.send(Server.team.progress(@id))[1..].map(it => it.progress)
    == @parts.map(part => part.progress)

  planned = client.send(Server.plans.list())[0].tasks
  expect planned.size == 2 and planned.first_where(it => it.id == @id)?.effort == @effort()

  (mine, people) =
    (client.send(Server.estimates.mine(@id)), client.send(Server.results.of_round(@id)))
  cards = client.send(Server.rounds.list_open()).filter(it => it.round.id == @id)
  past = client.send(Server.results.history()).filter(it => it.id == @id)
  if not @is_closed {
    (next, range) = @standing(who)
    expect mine?.question?.finished_task.days == next and mine?.range == range
    expect mine?.note == @parts[Int(who)].note
    expect cards.map(it => (it.my_range, it.done_count))
      == [(range, @parts.count(part => part.progress is :done))]
    expect people is none and past.is_empty()
    return
  }

  answered = [Who.ann, :bo, :lee].filter(it => not @parts[Int(it)].said.is_empty())
  listed = (people else panic("it has closed")).sorted_by(it => it.name[..])
  expect listed.map(it => (it.name, it.range, it.is_complete, it.note)) == answered.map(
    it => (Text(it.name), @standing(it).1, @standing(it).0 is none, @parts[Int(it)].revealed_note())
  )
  expect past.map(it => (it.found.total, it.took))
    == [(answered.count(it => @standing(it).1 != Range {}), @took)]
  expect past[0].found == Agreement(listed.map(it => it.range))  // as the round's own page has it
  expect past[0].planning_range == @planning_range()
  expect mine is none and cards.is_empty()
}

fn play_steps(steps: [(Slot, Step)]) {
  play(() => {
    clients = [lead_with_shelf(), joined("ann"), joined("bo")]
    var shelf_days: List<Days> = [1, 2, 3, 5, 8, 13, 21]
    _ = create_plan(clients[0], "Sprint 12", 20)
    var model = Slot.all.map(_ => post_and_plan(clients[0], shelf_days))
    for (slot, step) in steps {
      model[Int(slot)].take_step(edit shelf_days, clients, step)
      expect clients[1].send(Server.shelf.list()).map(it => it.task.days) == shelf_days.sorted()
      for round in model {
        for who in Who.all { round.compare(clients[Int(who)], who) }
      }
    }
  })
}

test "the server agrees with a plain model of two rounds, up to their close" (steps: Steps)
    with scenarios {
  set_time_limit(5m)
  play_steps(steps + [(:first, :close), (:second, :close)])
}

// Generated steps seldom get this far in one round.
test "the model agrees through a whole round, and into one that has its task on the shelf"
    with scenarios {
  steps: List<Step> = [
    :reword, :say(:bo, :bigger), :redo(:bo, 0), :reword, :hand_in(:ann),
    :say_to_the_end(:ann, :smaller), :hand_in(:ann), :hand_in(:ann), :redo(:ann, 1),
    :say_to_the_end(:lee, :skipped), :record_days(false), :close, :hand_in(:lee),
    :record_days(false), :record_days(true), :record_days(false), :restart, :delete_and_post,
    :say(:ann, :skipped), :say_to_the_end(:ann, :bigger), :close,
  ]
  play_steps(steps.map(step => (Slot.first, step)))
}
