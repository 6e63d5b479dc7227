// Runs the server on data that an earlier build saved.
import calls { Edit }
import test_tabs { css }
import server/members
import server/private_rows { Private }
import server/saved_state
import server/scenarios
import server/store
import ../share/comparing { Answer, Reference, Verdict }
import ../share/days { Days }
import ./account { signed_in }
import ./helpers { create_plan, record_days }
import ./main { scene_settings }
import ./plans
import ./shelf { Task }
import ./state { Entry, Estimate, FinishedTask, NameIndexes, Note, Stage, Title, UserName }

// Saves an `Old`, which is a State as it once was, and then runs main. Each of `leads` is a setting
// that has a lead's address, and `fill` gets that lead's id.
pub fn main_on_old_data<Old: saved_state.Stored>(leads: [Literal], fill: fn(edit Old, Str)) -> u8 {
  save_old_data<Old>(leads, fill) catch _ { panic("the old data wasn't saved") }
  main.main()
}

fn save_old_data<Old: saved_state.Stored>(leads: [Literal], fill: fn(edit Old, Str)) {
  database = saved_state.Database<Old>.new()
  with saved_state.Store = database.open(state.store_options) {
    for setting in leads {
      members.add_admin_from_env_with(setting, "ADMIN_PASSWORD", database, (draft, lead) => {
        fill(edit draft.state, lead.id)
      })
    }
  }
}

// ## From before there were plans or planning ranges

data OldRound {
  title: Title,
  details: Note,
  posted_by: Text,
  posted_at: Moment,
  stage: Stage,
  took: Days? = none,
}

type OldState {
  names: store.Table<Text, UserName, store.InMemory, NameIndexes> = store.Table(),
  shelf: store.Table<Text, FinishedTask> = store.Table(),
  rounds: store.Table<Text, OldRound> = store.Table(),
  entries: store.Table<(Text, Text), Entry> = store.Table(),
}

OldState is store.Tables

OldState is saved_state.Stored {
  keeps_members = true

  fn rules(_before: OldState, _after: OldState, edit _tx: saved_state.Tx) {}
}

fn answer_at(end: Days?, verdict: Verdict) -> Answer? {
  days = try end
  Answer { task: Reference { id: "{days}", title: "A task", days }, verdict }
}

// The first `finished` of the ranges were finished, and the rest weren't.
fn OldState.add_closed(
  edit self,
  id: Str,
  took: Days,
  ranges: [(Days?, Days?)],
  finished: Int = 0,
) {
  at = Moment.epoch() + 1h * @rounds.size()
  @rounds.insert(id, OldRound {
    title: id,
    details: "",
    posted_by: "lee",
    posted_at: at,
    stage: :closed(at),
    took,
  })

  for i, (low, high) in ranges {
    answers = [answer_at(low, :bigger), answer_at(high, :smaller)].filter_map(it => it)
    @entries.insert((id, "{i}"), Entry {
      estimate: Frozen.of(Private("{i}", Estimate { answers, is_complete: i < finished })),
    })
  }
}

fn main_on_old_rounds(fill: fn(edit OldState)) -> u8 {
  main_on_old_data<OldState>(["LEE"], (edit saved, lee_id) => {
    saved.names.insert(lee_id, "Lee")
    fill(edit saved)
  })
}

fn old_settings() -> List<Text> { scene_settings() + ["LEE=lee@example.com"] }

fn main_on_three_rounds() -> u8 {
  main_on_old_rounds(saved => {
    saved.add_closed("Apart", 13, [(2, 3), (3, 5), (5, 8), (8, 13), (13, 21)])
    saved.add_closed("Agreed", 9, [(none, 1), (3, 5), (3, 5), (5, 8), (21, none)])
    saved.add_closed("Wide", 4, [(none, 1), (21, none)])
  })
}

test "older rounds have planning ranges and can be planned, and there are no plans at first"
    with scenarios, test_tabs {
  scenarios.run(main_on_three_rounds, settings: old_settings(), () => {
    lee = signed_in("lee")
    tab = lee.open_tab("/history")
    expect tab.texts(css("td .planning")) == ["Open at both ends", "3–8 days", "3–13 days"]
    expect tab.texts(css(".stats dd")) == ["3", "0 of 1", "1", "0", "1 of 2"]
    tab.click("Plans")
    expect tab.is_visible("No plans yet")

    id = create_plan(lee, "Sprint 12", 20)
    lee.send(Server.plans.add_task(id, "Apart", none))
    expect lee.send(Server.plans.one(id)).total.words() == "13 days"
  })
}

fn main_on_an_unfinished_range() -> u8 {
  main_on_old_rounds(saved => {
    saved.add_closed("SSO", 6, [(8, 13), (8, 13), (8, 13), (5, none)], finished: 3)
  })
}

test "an older round's unfinished range is cut down too" with scenarios, test_tabs {
  scenarios.run(main_on_an_unfinished_range, settings: old_settings(), () => {
    tab = signed_in("lee").open_tab("/history")
    expect tab.texts(css("td .planning")) == ["8–13 days"]
    expect tab.texts(css(".stats div:last-child > *")) == ["In the planning range", "0 of 1"]
    tab.click("SSO")
    expect tab.texts(css(".planning .figure")) == ["8–13 days"]
  })
}

// A lead has reworded one task on the shelf, and has taken the other off.
fn main_on_an_edited_shelf() -> u8 {
  main_on_old_rounds(saved => {
    for id in ["Imoprt users", "Removed"] { saved.add_closed(id, 4, []) }
    saved.shelf.insert("Imoprt users", FinishedTask {
      title: "Import users",
      days: 4,
      note: "Duplicates",
    })
  })
}

test "an older edit on the shelf outlasts clearing the days, unless the task had already left"
    with scenarios {
  scenarios.run(main_on_an_edited_shelf, settings: old_settings(), () => {
    lee = signed_in("lee")
    for id in ["Imoprt users", "Removed"] {
      record_days(lee, id, none, was: 4)
      record_days(lee, id, 6)
    }

    expect lee.send(Server.shelf.list()).map(it => it.task) == [
      Task { title: "Import users", days: 6, note: "Duplicates" },
      Task { title: "Removed", days: 6 },
    ]
  })
}
