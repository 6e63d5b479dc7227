import tasks
import test_tabs { css }
import server/scenarios { becomes_true, wait }
import ./account { joined, signed_in }
import ./estimates
import ./helpers {
  close_round, delete_round, estimate_of, give_answers, lead_with_shelf, post_round, question_for,
}
import ./main { play }

test "a task that a lead posts appears for the team, until it's deleted" with scenarios, test_tabs {
  play(() => {
    (lee, ann) = (lead_with_shelf().open_tab("/"), joined("ann").open_tab("/"))
    expect ann.is_visible("Nothing to estimate") and not ann.is_visible("Post a task")
    lee.click("Post a task")
    lee.type("Title", "SSO")
    lee.type(css("textarea"), "SAML only")
    lee.click("Open the round")
    expect lee.texts(css("h1")) == ["SSO"] and lee.is_visible("SAML only")
    expect becomes_true(15s, () => ann.texts(css(".round-card h2")) == ["SSO"])

    lee.click("More")
    lee.click("Delete the round")
    lee.click("Delete")
    expect lee.address() == "/"
    expect becomes_true(15s, () => ann.is_visible("Nothing to estimate"))
  })
}

test "no task is posted while the shelf is empty" with scenarios, test_tabs {
  play(() => {
    admin = signed_in("admin")
    tab = admin.open_tab("/")
    expect tab.is_visible("Stock the shelf") and not tab.is_visible("Post a task")
    expect post_round(admin, "SSO") fails e and e.message.contains("nothing to compare it with")
  })
}

test "an engineer can't run a round" with scenarios, test_tabs {
  play(() => {
    (id, ann) = (post_round(lead_with_shelf(), "SSO"), joined("ann"))
    tab = ann.open_tab("/rounds/{id}")
    expect not tab.is_visible("More") and not tab.is_visible("Close the round")
    round = ann.send(Server.rounds.one(id))
    expect post_round(ann, "Mine") fails e and e.kind is :forbidden
    expect ann.send(Server.rounds.reword(id, Edit.of(round.brief, Brief { title: "Mine" }))) fails e
      and e.kind is :forbidden
    expect close_round(ann, id) fails e and e.kind is :forbidden
    expect ann.send(Server.rounds.delete(Seen.of(round))) fails e and e.kind is :forbidden
  })
}

test "a task is posted once, whatever the network does" with scenarios, test_tabs {
  play(() => {
    lee = lead_with_shelf()
    tab = lee.open_tab("/")
    tab.click("Post a task")
    tab.type("Title", "SSO")
    tab.set_network(each(:lost_request(1), :lost_reply(1), :repeat(5s)))
    tab.click("Open the round")
    wait(45s)
    expect lee.send(Server.rounds.list_open()).size == 1
  })
}

test "a task can be reworded until someone answers, and no answer is about the old words"
    with scenarios, test_tabs {
  play(() => {
    (lee, ann) = (lead_with_shelf(), joined("ann"))
    id = post_round(lee, "SSO")
    (old_question, tab) = (question_for(ann, id), lee.open_tab("/rounds/{id}"))
    tab.click("More")
    tab.click("Reword the task")
    tab.type("Title", "SSO and SCIM")
    tab.click("Save")
    expect tab.texts(css("h1")) == ["SSO and SCIM"]
    expect ann.send(Server.estimates.answer(old_question, :smaller)) fails e
      and e.code == "changed_elsewhere"

    give_answers(ann, id, [:bigger])
    change = Edit.of(Brief { title: "SSO and SCIM" }, Brief { title: "SSO" })
    expect lee.send(Server.rounds.reword(id, change)) fails e
      and e.message.contains("already answered")
    expect not lee.send(Server.rounds.can_reword(id))
  })
}

test "of an answer and a rewording at once, just one is taken" with scenarios {
  play(() => {
    (lee, ann) = (lead_with_shelf(), joined("ann"))
    id = post_round(lee, "SSO")
    answering = Server.estimates.answer(question_for(ann, id), :bigger)
    rewording = Server.rounds.reword(id, Edit.of(Brief { title: "SSO" }, Brief { title: "SCIM" }))
    simulate(only: [], () => {
      replies = tasks.map_index(2, i => if i == 0 {
        ann.post_call(answering)
      } else {
        lee.post_call(rewording)
      })

      saved = (lee.send(Server.rounds.one(id)).brief.title, estimate_of(ann, id).answers.size)
      if replies[0].status() == 200 {
        expect replies[1].contains("already answered") and saved == ("SSO", 1)
      } else {
        expect replies[0].contains("The comparison has changed")
          and replies[1].status() == 200
          and saved == ("SCIM", 0)
      }
    })
  })
}

test "someone who is answering is told when the round is deleted" with scenarios, test_tabs {
  play(() => {
    lee = lead_with_shelf()
    id = post_round(lee, "SSO")
    tab = joined("ann").open_tab("/rounds/{id}")
    tab.click("Bigger")
    delete_round(lee, id)
    expect becomes_true(15s, () => tab.screen().contains("It may have been deleted."))
  })
}
