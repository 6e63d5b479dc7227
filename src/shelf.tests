import tasks
import test_tabs { css }
import server/scenarios { TestClient, anonymous, becomes_true, kill, start, wait }
import ../share/days { parse_days }
import ./account { joined, signed_in }
import ./helpers {
  close_round, delete_round, estimate_of, finished_round, give_answers, give_range, lead_with_shelf,
  post_round, question_for, record_days, recording_days,
}
import ./main { play }
import ./rounds

test "an engineer reads the shelf, shortest first, and can't change it" with scenarios, test_tabs {
  play(() => {
    (_, ann) = (lead_with_shelf(), joined("ann"))
    tab = ann.open_tab("/shelf")
    expect tab.texts(css("td strong"))
      == ["Typo", "Export", "Login", "Webhooks", "Search", "Billing", "Migration"]
    expect tab.texts(css(".took"))
      == ["1 day", "2 days", "3 days", "5 days", "8 days", "13 days", "21 days"]
    bars = tab.bounding_boxes(css(".bar"))
    expect bars.map(bar => (21.0 * bar.width / bars[6].width).round())
      == [1.0, 2.0, 3.0, 5.0, 8.0, 13.0, 21.0]
    expect not tab.is_visible("Add a task") and not tab.is_visible("Change Typo")

    typo = copy ann.send(Server.shelf.list())[0]
    change = Edit.of(typo.task, Task { title: "Typo", days: 9 })
    expect ann.send(Server.shelf.add(typo.task)) fails e and e.kind is :forbidden
    expect ann.send(Server.shelf.add_all([typo.task])) fails e and e.kind is :forbidden
    expect ann.send(Server.shelf.update(typo.id, change)) fails e and e.kind is :forbidden
    expect ann.send(Server.shelf.remove(Seen.of(typo))) fails e and e.kind is :forbidden
    expect anonymous().send(Server.shelf.list()) fails e and e.kind is :signed_out
  })
}

test "a lead adds a task, edits it and removes it" with scenarios, test_tabs {
  play(() => {
    tab = signed_in("admin").open_tab("/shelf")
    tab.click("Add a task")
    tab.type("Title", "Dark mode")
    tab.type("Days it took", "2.5")
    tab.type(css("textarea"), "Every screen")
    tab.click("Add to the shelf")
    expect tab.texts(css(".titled > *, .took")) == ["Dark mode", "Every screen", "2.5 days"]

    tab.click("Change Dark mode")
    tab.click("Edit")
    tab.type("Days it took", "4")
    tab.click("Save")
    expect tab.texts(css(".titled > *, .took")) == ["Dark mode", "Every screen", "4 days"]

    tab.click("Change Dark mode")
    tab.click("Take off the shelf")
    tab.click("Remove")
    expect tab.is_visible("The shelf is empty")
  })
}

test "a pasted list is added whole, or not at all" with scenarios, test_tabs {
  play(() => {
    tab = signed_in("admin").open_tab("/shelf")
    tab.click("Paste a list")
    tab.type(css("textarea"), "Search, 8\nLogin, soon")
    tab.click("Add them all")
    expect tab.screen().contains("Line 2 needs a title and then its days")

    tab.type(css("textarea"), "Search, 8\nLogin, 3")
    expect tab.texts(css(".preview li > *")) == ["Search", "8 days", "Login", "3 days"]
    tab.click("Add them all")
    expect tab.texts(css("td strong, td .took")) == ["Login", "3 days", "Search", "8 days"]
    tab.reload()
    expect not tab.screen().contains("may not have been saved")
  })
}

test "a spreadsheet's rows that are pasted twice are added twice" with scenarios, test_tabs {
  play(() => {
    tab = signed_in("admin").open_tab("/shelf")
    for _ in 0..2 {
      tab.click("Paste a list")
      tab.paste(css("textarea"), "Login\t3\tWith email\nSearch\t8")
      tab.click("Add them all")
      wait(2s)  // A quicker press would be taken for a double click.
    }

    expect tab.texts(css("td strong")) == ["Login", "Login", "Search", "Search"]
    expect tab.texts(css("td .took")) == ["3 days", "3 days", "8 days", "8 days"]
    expect tab.texts(css("td small:not(:empty)")) == ["With email", "With email"]
  })
}

test "a stray click beside a form keeps what was typed, and Escape cancels it"
    with scenarios, test_tabs {
  play(() => {
    tab = signed_in("admin").open_tab("/shelf")
    tab.click(each("Paste a list", "Add a task"))
    tab.type(css("textarea"), "Search, 8\nLogin, 3")
    tab.point_at(css("dialog"), -20.0, 20.0)
    tab.pointer_down()
    tab.pointer_up()
    expect tab.count(css("dialog")) == 1 and tab.value(css("textarea")) == "Search, 8\nLogin, 3"

    tab.press("escape")
    expect tab.count(css("dialog")) == 0
  })
}

test "days that no task could take are refused, with the reason" with scenarios, test_tabs {
  play(() => {
    tab = signed_in("admin").open_tab("/shelf")
    tab.click("Add a task")
    tab.type("Title", "Dark mode")
    tab.type("Days it took", each("0", "-1", "1001"))
    tab.click("Add to the shelf")
    expect tab.is_visible("Enter the days as a number such as 3 or 0.5, up to 1,000.")
  })
}

test "a lead whose screen is behind can't undo another's edit" with scenarios {
  play(() => {
    (lee, admin) = (lead_with_shelf(), signed_in("admin"))
    typo = copy lee.send(Server.shelf.list())[0]
    _ = admin.send(Server.shelf.update(typo.id, Edit.of(typo.task, Task {
      title: "Typo",
      days: 2,
    })))

    renaming = Server.shelf.update(typo.id, Edit.of(typo.task, Task { title: "Typos", days: 1 }))
    expect lee.send(renaming) fails e and e.code == "changed_elsewhere"
    expect lee.send(Server.shelf.remove(Seen.of(typo))) fails e and e.code == "changed_elsewhere"
  })
}

fn find_shelved(person: TestClient, title: Str) -> Shelved? {
  person.send(Server.shelf.list()).first_where(it => it.task.title == title)
}

test "recording a task's days puts it on the shelf, and they can be corrected or cleared"
    with scenarios, test_tabs {
  play(() => {
    lee = lead_with_shelf()
    id = post_round(lee, "SSO")
    give_range(lee, id, "5–8")
    close_round(lee, id)
    tab = lee.open_tab("/rounds/{id}")
    tab.click("Record how long it took")
    tab.type("Days it took", "9")
    tab.click("Save")
    expect tab.texts(css(".actual .figure, .actual .badge"))
      == ["9 days", "Took longer than the agreed range"]
    expect find_shelved(lee, "SSO")?.task.days == 9

    tab.click("Correct the days")
    tab.type("Days it took", "6")
    tab.click("Save")
    expect tab.texts(css(".actual .figure, .actual .badge")) == ["6 days", "In the agreed range"]
    expect find_shelved(lee, "SSO")?.task.days == 6

    tab.click("Correct the days")
    tab.type("Days it took", "")
    tab.click("Save")
    expect tab.count(css(".actual")) == 0 and find_shelved(lee, "SSO") is none
  })
}

test "a finished round's description is shown when a later task is compared with it"
    with scenarios, test_tabs {
  play(() => {
    lee = lead_with_shelf()
    id = lee.send(Server.rounds.post(rounds.Brief { title: "SSO", details: "SAML only" }))
    close_round(lee, id)
    record_days(lee, id, 6)
    tab = lee.open_tab("/rounds/{post_round(lee, "SCIM")}")
    expect tab.texts(css(".finished h2, .finished .written")) == ["SSO", "SAML only"]
  })
}

test "a round's days follow an edit on the shelf, and outlast its removal" with scenarios {
  play(() => {
    lee = lead_with_shelf()
    id = post_round(lee, "SSO")
    recording = recording_days(id, 9)
    expect lee.send(recording) fails e and e.message.contains("Close the round before")
    close_round(lee, id)
    expect joined("ann").send(recording) fails e and e.kind is :forbidden
    _ = lee.send(recording)

    task = Task { title: "SSO", days: 7 }
    _ = lee.send(Server.shelf.update(id, Edit.of(Task { title: "SSO", days: 9 }, task)))
    lee.send(Server.shelf.remove(Seen.of(Shelved { id, task })))
    expect lee.send(Server.rounds.one(id)).took == 7
    record_days(lee, id, 8, was: 7)
    expect find_shelved(lee, "SSO") is none
  })
}

test "a task outlasts its round, and is then like any other on the shelf"
    with scenarios, test_tabs {
  play(() => {
    lee = lead_with_shelf()
    id = finished_round(lee, "SSO", 4)
    delete_round(lee, id)
    tab = lee.open_tab("/history")
    expect tab.is_visible("No round has closed yet")
    expect find_shelved(lee, "SSO")?.task.days == 4

    for button in ["Shelf", "Change SSO", "Edit"] { tab.click(button) }
    tab.type("Title", "SAML")
    tab.type("Days it took", "6")
    tab.click("Save")
    next = lee.open_tab("/rounds/{post_round(lee, "SCIM")}")
    expect next.texts(css(".finished h2")) == ["SAML"]

    for button in ["Change SAML", "Take off the shelf", "Remove"] { tab.click(button) }
    next.reload()
    expect find_shelved(lee, "SAML") is none and next.texts(css(".finished h2")) == ["SAML"]
  })
}

test "an edit form stays shut when its task leaves the shelf and comes back"
    with scenarios, test_tabs {
  play(() => {
    (lee, admin) = (lead_with_shelf(), signed_in("admin"))
    id = finished_round(lee, "SSO", 9)
    tab = lee.open_tab("/shelf")
    tab.click("Change SSO")
    tab.click("Edit")
    record_days(admin, id, none, was: 9)
    expect becomes_true(15s, () => tab.count(css("dialog")) == 0)
    record_days(admin, id, 9)
    expect becomes_true(15s, () => tab.texts(css("td strong")).has("SSO"))
    expect tab.count(css("dialog")) == 0
  })
}

type Opening = edit_sso | edit_login | remove_sso
type Step = open(Opening) | escape | clear_days | record_days(is_longer: Bool)
type Steps = List<Step> where it.size <= 16

test "only a lead's press opens a dialog, and an edit form goes with its task" (
  first: Opening,
  steps: Steps,
) with scenarios, test_tabs {
  set_time_limit(5m)
  play(() => {
    (lee, admin) = (lead_with_shelf(), signed_in("admin"))
    id = finished_round(lee, "SSO", 9)
    tab = lee.open_tab("/shelf")
    var opened: Opening? = none, took: Days? = 9
    for step in [Step.open(first)] + steps + [:clear_days, :record_days(false)] {
      match step {
        :open(opening) => if opened is none and (took is not none or opening is :edit_login) {
          tab.click(if opening is :edit_login { "Change Login" } else { "Change SSO" })
          tab.click(if opening is :remove_sso { "Take off the shelf" } else { "Edit" })
          opened = opening
        }
        :escape => {
          tab.press("escape")
          opened = none
        }
        :clear_days => {
          record_days(admin, id, none, was: took)
          took = none

          // The question about removing it stays, and the server refuses a late yes.
          if opened == :edit_sso { opened = none }
        }
        :record_days(is_longer) => {
          days: Days = if is_longer { 10 } else { 9 }
          record_days(admin, id, days, was: took)
          took = days
        }
      }

      wait(5s)
      expect tab.texts(css("td strong")).has("SSO") == (took is not none)
      expect tab.count(css("dialog")) == if opened is none { 0 } else { 1 }
    }
  })
}

// ## A round's task that leaves the shelf and comes back

test "a task comes back with the title and note that it had on the shelf"
    with scenarios, test_tabs {
  play(() => {
    lee = lead_with_shelf()
    id = lee.send(Server.rounds.post(rounds.Brief {
      title: "Imoprt users",
      details: "From a CSV file",
    }))

    close_round(lee, id)
    record_days(lee, id, 4)
    tab = lee.open_tab("/shelf")
    tab.click("Change Imoprt users")
    tab.click("Edit")
    expect tab.value(css("textarea")) == "From a CSV file"
    tab.type("Title", "Import users")
    tab.type(css("textarea"), "Two days went on duplicates")
    tab.click("Save")
    if each(false, true) {
      for button in ["Change Import users", "Take off the shelf", "Remove"] { tab.click(button) }
    }

    record_days(lee, id, none, was: 4)
    expect lee.send(Server.shelf.list()).all(it => it.id != id)
    kill()
    start([])
    record_days(lee, id, 6)
    tab.reload()
    expect tab.texts(css("tbody tr:nth-child(5) :is(.titled > *, .took)"))
      == ["Import users", "Two days went on duplicates", "6 days"]

    next = question_for(lee, post_round(lee, "SCIM")).value.finished_task
    expect (next.title, next.days, next.note) == ("Import users", 6, "Two days went on duplicates")
    expect lee.send(Server.rounds.one(id)).brief
      == rounds.Brief { title: "Imoprt users", details: "From a CSV file" }
  })
}

type Move = record | clear | write(is_note_blank: Bool) | take_off | reword_round | restart
type Moves = List<(Bool, Move)> where it.size <= 16

// `written` is the title and note that its task last had on the shelf, if it has been there.
data PlainRound {
  id: Text,
  brief: rounds.Brief,
  took: Days? = none,
  is_shelved: Bool = false,
  written: (Title, Note)? = none,
}

fn PlainRound.task(self) -> Task? {
  (title, note) = try @written
  if @is_shelved { Task { title, days: try @took, note } } else { none }
}

// `number` makes what's written differ from all that came before.
fn PlainRound.make(edit self, lee: TestClient, move: Move, number: Int) {
  match move {
    :record => {
      if @took is none {
        @is_shelved = true
        if @written is none { @written = (@brief.title, @brief.details) }
      }

      days = parse_days("{number + 1}")
      record_days(lee, @id, days, was: @took)
      @took = days
    }
    :clear => {
      record_days(lee, @id, none, was: @took)
      @took = none
      @is_shelved = false
    }
    :write(is_note_blank) => if @task() is some(was) {
      task = Task {
        title: "Title {number}",
        days: was.days,
        note: if is_note_blank { "" } else { "Note {number}" },
      }

      _ = lee.send(Server.shelf.update(@id, Edit.of(was, task)))
      @written = (task.title, task.note)
    }
    :take_off => if @task() is some(task) {
      lee.send(Server.shelf.remove(Seen.of(Shelved { id: @id, task })))
      @is_shelved = false
    }
    :reword_round => {
      brief = rounds.Brief { title: "Round {number}", details: "Details {number}" }
      @brief = lee.send(Server.rounds.reword(@id, Edit.of(@brief, brief)))
    }
    :restart => {
      kill()
      start([])
    }
  }
}

test "whatever a lead does, a round's task has the words that it last had on the shelf" (
  moves: Moves,
) with scenarios {
  set_time_limit(5m)
  play(() => {
    lee = lead_with_shelf()
    var model = ["SSO", "SCIM"].map(title => PlainRound {
      id: post_round(lee, title),
      brief: rounds.Brief { title },
    })

    for round in model { close_round(lee, round.id) }

    // So that even a short series has something to lose, and a chance to lose it.
    opening = [(false, Move.record), (false, Move.write(false))]
    ending = [(false, Move.clear), (true, Move.clear), (false, Move.record), (true, Move.record)]
    for number, (is_second, move) in opening + moves + ending {
      model[Int(is_second)].make(lee, move, number)
      listed = lee.send(Server.shelf.list())
      for round in model {
        expect listed.first_where(it => it.id == round.id)?.task == round.task()
        expect lee.send(Server.rounds.one(round.id)).brief == round.brief
      }
    }
  })
}

test "an edit that races with clearing the days is kept if it was accepted" with scenarios {
  play(() => {
    (lee, admin) = (lead_with_shelf(), signed_in("admin"))
    id = finished_round(lee, "SSO", 9)
    (was, edited) = (Task { title: "SSO", days: 9 }, Task { title: "SAML", days: 9, note: "Only" })
    simulate(only: [], () => {
      replies = tasks.map_index(2, i => if i == 0 {
        lee.post_call(Server.shelf.update(id, Edit.of(was, edited)))
      } else {
        admin.post_call(recording_days(id, none, was: 9))
      })

      record_days(lee, id, 9)
      expect lee.send(Server.shelf.list()).first_where(it => it.id == id)?.task
        == if replies[0].status() == 200 { edited } else { was }
    })
  })
}

// ## What an open round misses

const correction_notice = "Rounds that are already open will still use the task as it was."

test "the edit form says that an open round keeps a task's wrong days" with scenarios, test_tabs {
  play(() => {
    (lee, ann) = (lead_with_shelf(), joined("ann"))
    lee.send(Server.shelf.add(Task { title: "Slip", days: 50 }))
    id = post_round(lee, "SSO")
    tab = lee.open_tab("/shelf")
    tab.click("Change Slip")
    tab.click("Edit")
    expect tab.is_visible(correction_notice)
    tab.type("Days it took", "5")
    tab.click("Save")

    give_answers(ann, id, [:bigger, :bigger, :smaller])
    expect estimate_of(ann, id).range.words() == "21–50 days"
    slip = find_shelved(lee, "Slip")?.id
    expect estimate_of(ann, post_round(lee, "SCIM")).shelf.first_where(it => it.id == slip)?.days
      == 5
  })
}

type Way = edit_on_shelf | take_off_shelf | correct_days | clear_days

test "every way of changing a task that an open round has says that the round won't follow"
    with scenarios, test_tabs {
  play(() => {
    lee = lead_with_shelf()
    (finished, open) = (finished_round(lee, "SSO", 9), post_round(lee, "SCIM"))
    (listed, in_round) = (lee.send(Server.shelf.list()), estimate_of(lee, open).shelf)
    way = Way.all[each(0..Way.all.size)]
    (address, presses) = match way {
      :edit_on_shelf => ("/shelf", ["Change SSO", "Edit"].list())
      :take_off_shelf => ("/shelf", ["Change SSO", "Take off the shelf"].list())
      :correct_days | :clear_days => ("/rounds/{finished}", ["Correct the days"].list())
    }

    tab = lee.open_tab(address)
    for button in presses { tab.click(button) }
    expect tab.has_text(css("dialog"), "Rounds that are already open will still use")
    if way is :take_off_shelf {
      tab.click("Remove")
    } else {
      expect tab.is_visible(correction_notice)
      tab.type("Days it took", if way is :clear_days { "" } else { "4" })
      tab.click("Save")
    }

    expect lee.send(Server.shelf.list()) != listed and estimate_of(lee, open).shelf == in_round
  })
}
