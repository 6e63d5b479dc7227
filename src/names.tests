import calls { Edit }
import tasks
import test_tabs { css }
import server/saved_state
import server/scenarios { Reply, TestClient, anonymous, checkpoint, start, wait }
import server/store
import ./account { UserName, joined, mailed_code, signed_in }
import ./helpers { close_round, give_range, lead_with_shelf, post_round }
import ./main { play, scene_settings }
import ./old_data { main_on_old_data }
import ./people { id_of, invited }
import ./reset
import ./results

const in_use = "That name is in use. Please choose another."

fn my_name(person: TestClient) -> Text { person.send(Server.account.my_name()) }

fn rename(person: TestClient, name: UserName) -> Reply {
  person.post_call(Server.account.rename(Edit.of(my_name(person), name)))
}

fn invite(lead: TestClient, name: UserName, mailbox: Str) -> Reply {
  lead.post_call(Server.people.invite(name, "{mailbox}@example.com", :engineer))
}

fn listed_names(lead: TestClient) -> List<Text> {
  lead.send(Server.people.list()).map(person => person.name)
}

test "a rename to someone else's name is refused, and stays in the form" with scenarios, test_tabs {
  play(() => {
    (_, ann) = (invited("lee", :lead), joined("ann"))
    tab = ann.open_tab("/account")
    for typed in ["Lee", "lee", " Lee "] {
      tab.type("Your name", typed)
      tab.click("Change name")
      expect tab.texts(css(".form-error")) == [in_use]
      expect tab.value("Your name") == typed and my_name(ann) == "ann"
    }

    tab.type("Your name", "ANN")
    tab.click("Change name")
    expect my_name(ann) == "ANN" and not tab.screen().contains(in_use)
  })
}

test "a rename holds the new name however it's spaced, and frees the old one" with scenarios {
  play(() => {
    (ann, bo) = (joined("ann"), joined("bo"))
    expect rename(bo, "Zoë Li").status() == 200
    expect rename(ann, "ZOË  LI").contains(in_use)
    expect rename(ann, "Bo").status() == 200
    expect listed_names(signed_in("admin")) == ["Admin", "Bo", "Zoë Li"]
  })
}

test "an invitation holds its name until it's withdrawn" with scenarios, test_tabs {
  play(() => {
    (lee, _) = invited("lee", :lead)
    for _ in 0..2 { expect invite(lee, "Cy", "cy").status() == 200 }
    wait(1m)

    (tab, since) = (lee.open_tab("/people"), checkpoint())
    tab.type("Their name", "cy")
    tab.type("Their email", "cy2@example.com")
    tab.click("Invite")
    expect tab.texts(css(".form-error")) == [in_use]
    expect tab.value("Their name") == "cy" and tab.value("Their email") == "cy2@example.com"
    wait(1m)
    expect since.outgoing_calls("MAIL").is_empty() and listed_names(lee) == ["Admin", "lee", "Cy"]

    tab.click("Delete cy@example.com")
    tab.click("Invite")
    _ = mailed_code("cy2", since)
    expect tab.texts(css(".list strong")) == ["Admin", "lee", "cy"]
  })
}

test "someone who is disabled still holds their name" with scenarios {
  play(() => {
    ((lee, _), (_, bo_id)) = (invited("lee", :lead), invited("bo"))
    lee.send(Server.people.set_disabled(bo_id, true))
    expect invite(lee, "Bo", "bo2").contains(in_use) and rename(lee, "Bo").contains(in_use)
  })
}

test "inviting someone again under a name that's in use leaves their first link working"
    with scenarios {
  play(() => {
    (admin, since) = (signed_in("admin"), checkpoint())
    expect invite(admin, "Cy", "cy").status() == 200
    code = mailed_code("cy", since)
    expect invite(admin, "Admin", "cy").contains(in_use)
    anonymous().send(Server.reset.set_password(code, "a-password"))
    expect my_name(signed_in("cy")) == "Cy"
  })
}

test "an admin whom the settings add gets the first free name" with scenarios {
  play(() => {
    expect invite(signed_in("admin"), " admin  3", "cy").status() == 200
    for mailbox in ["second", "second", "third"] { start(["ADMIN_EMAIL={mailbox}@example.com"]) }
    expect listed_names(signed_in("third")) == ["Admin", " admin  3", "Admin 2", "Admin 4"]

    expect rename(signed_in("admin"), "Priya").status() == 200
    start(["ADMIN_EMAIL=fourth@example.com"])
    expect my_name(signed_in("fourth")) == "Admin"
  })
}

test "of two renames and an invitation that race for a name, just one gets it" with scenarios {
  play(() => {
    (admin, team) = (signed_in("admin"), [joined("ann"), joined("bo")])
    simulate(only: [], () => {
      replies = tasks.map_index(3, i => if i == 2 {
        invite(admin, "cy", "cy")
      } else {
        rename(team[i], "Cy")
      })

      expect replies.count(reply => reply.status() == 200) == 1
      expect replies.count(reply => reply.contains(in_use)) == 2
    })

    expect listed_names(admin).count(name => name.lower_ascii() == "cy") == 1
  })
}

// ## A plain model

// The model knows which name is meant, however it's typed, so it needn't compare any text.
type Name = admin | second_admin | ann | zoe
type Typing = plain | capitals | spaced

table typed(name: Name, typing: Typing) -> UserName {
  :admin        | :plain    => "Admin"
  :admin        | _         => "aDMIN "
  :second_admin | :plain    => "Admin 2"
  :second_admin | _         => "admin   2"
  :ann          | :plain    => "ann"
  :ann          | _         => " ANN"
  :zoe          | :plain    => "Zoë Li"
  :zoe          | :capitals => "ZOË LI"
  :zoe          | :spaced   => "  Zoë  Li "
}

type Invitee = cy | di

type Step = rename(is_admin: Bool, Name, Typing) | invite(Invitee, Name, Typing) | withdraw(Invitee)

type Steps = List<Step> where 10 <= it.size <= 40

test "a name is refused just when someone else has it" (steps: Steps) with scenarios {
  set_time_limit(5m)
  play(() => {
    (admin, ann) = (signed_in("admin"), joined("ann"))
    var held = Map<Text, (Name, Typing)>()  // by mailbox
    held["admin"] = (:admin, :plain)
    held["ann"] = (:ann, :plain)
    for step in steps {
      match step {
        :rename(is_admin, name, typing) => {
          reply = rename(if is_admin { admin } else { ann }, typed(name, typing))
          follow(edit held, if is_admin { "admin" } else { "ann" }, name, typing, reply)
        }
        :invite(who, name, typing) =>
          follow(edit held, who.name, name, typing, invite(admin, typed(name, typing), who.name))
        :withdraw(who) => if held.swap_remove(who.name) is not none {
          admin.send(Server.people.withdraw(id_of(admin, who.name)))
        }
      }

      expect admin.send(Server.people.list()).map(it => (it.email, it.name)).sorted()
        == held.map((who, it) => (Text("{who}@example.com"), Text(typed(it.0, it.1)))).sorted()
    }
  })
}

// Checks the reply to someone's asking for a name, and gives it to them if it was free.
fn follow(
  edit held: Map<Text, (Name, Typing)>,
  who: Str,
  name: Name,
  typing: Typing,
  reply: Reply,
) {
  if held.any((other, theirs) => other != who and theirs.0 == name) {
    expect reply.contains(in_use)
  } else {
    expect reply.status() == 200
    held[who] = (name, typing)
  }
}

// ## Older data

// The names as they were saved before they had an index, or a rule against sharing.
type OldState { names: store.Table<Text, UserName> = store.Table() }

OldState is store.Tables

OldState is saved_state.Stored {
  keeps_members = true

  fn rules(_before: OldState, _after: OldState, edit _tx: saved_state.Tx) {}
}

fn main_on_two_bos() -> u8 {
  main_on_old_data<OldState>(["FIRST_BO", "SECOND_BO"], (edit saved, id) => {
    saved.names.insert(id, "Bo")
  })
}

test "two people who already share a name work as before, until one of them renames"
    with scenarios {
  settings = scene_settings() + ["FIRST_BO=bo@example.com", "SECOND_BO=bo2@example.com"]
  scenarios.run(main_on_two_bos, settings: settings, () => {
    (lee, first, second) = (lead_with_shelf(), signed_in("bo"), signed_in("bo2"))
    id = post_round(lee, "SSO")
    give_range(first, id, "under 5")
    give_range(second, id, "over 5")
    close_round(lee, id)
    expect (lee.send(Server.results.of_round(id)) else []).map(it => (it.name, it.range.words()))
      == [("Bo", "Under 5 days"), ("Bo", "Over 5 days")]

    expect rename(lee, "Bo").contains(in_use)
    expect rename(second, "BO").status() == 200
    expect rename(second, "Bo K").status() == 200
    expect rename(second, "Bo").contains(in_use)
    expect listed_names(lee) == ["Bo", "Bo K", "Admin", "lee"]
  })
}
