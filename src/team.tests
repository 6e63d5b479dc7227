import calls { Edit, Seen }
import tasks
import test_tabs { css }
import server/scenarios { becomes_true, wait }
import ./account { joined, signed_in }
import ./estimates
import ./helpers {
  close_round, give_range, lead_with_shelf, not_done, post_round, range_for, redoing, say_done,
}
import ./main { play }
import ./people { invited }
import ./rounds
import ./results

test "the team sees who is done, and their note once the round closes" with scenarios, test_tabs {
  play(() => {
    (lee, ann, bo) = (lead_with_shelf(), joined("ann"), joined("bo"))
    id = post_round(lee, "SSO")
    give_range(ann, id, "over 21")
    give_range(bo, id, "over 21")
    (anns, bos_range) = (ann.open_tab("/rounds/{id}"), range_for(bo, id))
    anns.type(css("textarea"), "It needs a security review")
    anns.click("I'm done")
    anns.type(css("textarea"), "It needs an audit")
    anns.click("Save the note")

    tab = lee.open_tab("/rounds/{id}")
    expect tab.texts(css(".team h2")) == ["The team: 1 of 4 done"]
    expect tab.texts(css(".team strong")) == ["Admin", "lee", "ann", "bo"]
    expect tab.texts(css(".team .status")) == ["Not started", "Not started", "Done", "Comparing"]
    expect not tab.received_text().contains("It needs")

    tab.click("Close the round")
    expect tab.has_text(css("dialog"), "Not done yet: Admin, lee, bo.")
    tab.click("Close and reveal")
    expect becomes_true(
      15s,
      () => tab.texts(css(".note .titled > *")) == ["ann", "It needs an audit"],
    )
    expect bo.send(Server.estimates.hand_in(id, bos_range, Edit.of("", "Me too"))) fails e
      and e.message.contains("has closed")
  })
}

test "a lead who was told that everyone is done doesn't cut off someone who has begun again"
    with scenarios, test_tabs {
  play(() => {
    (lee, admin) = (lead_with_shelf(), signed_in("admin"))
    id = post_round(lee, "SSO")
    for person in [copy lee, copy admin] {
      give_range(person, id, "over 21")
      say_done(person, id, "")
    }

    tab = lee.open_tab("/rounds/{id}")
    tab.click("Close the round")
    expect tab.has_text(css("dialog"), "Everyone is done.")
    admin.open_tab("/rounds/{id}").click("Redo from Webhooks")
    wait(2s)
    tab.click("Close and reveal")
    expect lee.send(Server.rounds.one(id)).closed_at is none
    expect tab.screen().contains("Admin is now comparing, so the round is still open.")

    // Once the lead has been warned, it's their choice.
    wait(2s)
    tab.click("Close the round")
    expect tab.has_text(css("dialog"), "Not done yet: Admin.")
    tab.click("Close and reveal")
    expect lee.send(Server.rounds.one(id)).closed_at is not none
  })
}

test "of a redo and a close that counts on that person being done, just one is taken"
    with scenarios {
  play(() => {
    (lee, ann) = (lead_with_shelf(), joined("ann"))
    id = post_round(lee, "SSO")
    give_range(ann, id, "over 21")
    say_done(ann, id, "")
    taking_back = redoing(ann, id)
    closing = Server.rounds.close(Seen.of(lee.send(Server.rounds.one(id))), not_done(lee, id))
    simulate(only: [], () => {
      replies = tasks.map_index(2, i => if i == 0 {
        ann.post_call(taking_back)
      } else {
        lee.post_call(closing)
      })

      revealed = lee.send(Server.results.of_round(id))
      if replies[0].status() == 200 {
        expect replies[1].contains("ann is now comparing") and revealed is none
      } else {
        expect replies[0].contains("has closed") and revealed?.size == 1
      }
    })
  })
}

test "a round doesn't wait for someone who has left, or hasn't joined" with scenarios {
  play(() => {
    (lee, (ann, ann_id), (_, bo_id)) = (lead_with_shelf(), invited("ann"), invited("bo"))
    id = post_round(lee, "SSO")
    give_range(ann, id, "over 5")
    for leaver in [ann_id, bo_id] { lee.send(Server.people.set_disabled(leaver, true)) }
    lee.send(Server.people.invite("cy", "cy@example.com", :engineer))
    expect lee.send(Server.team.progress(id)).map(it => it.name) == ["Admin", "lee", "ann"]
  })
}

test "the first screen says where each round stands for its reader" with scenarios, test_tabs {
  play(() => {
    (lee, ann) = (lead_with_shelf(), joined("ann"))
    ids = ["SSO", "Audit log", "Themes"].map(title => post_round(lee, title))
    close_round(lee, post_round(lee, "Over already"))
    give_range(ann, ids[0], "8–13")
    give_range(ann, ids[1], "over 5")
    tab = ann.open_tab("/rounds/{ids[0]}")
    tab.click("I'm done")
    tab.click("Next task")
    expect tab.texts(css("h1")) == ["Audit log"]

    tab.click("Rounds")
    expect tab.texts(css(".round-card h2")) == ["SSO", "Audit log", "Themes"]
    expect tab.texts(css(".round-card .badge")) == ["You: 8–13 days", "Finish yours", "Your turn"]
    expect tab.texts(css(".round-card .end")) == ["1 done · now", "0 done · now", "0 done · now"]
  })
}

test "nobody is done while they have a comparison to make" with scenarios, test_tabs {
  play(() => {
    (id, ann) = (post_round(lead_with_shelf(), "SSO"), joined("ann"))
    give_range(ann, id, "8–13")
    tab = ann.open_tab("/rounds/{id}")
    tab.click("I'm done")
    tab.click("Redo from Search")
    expect tab.texts(css(".team .status")).last() == "Comparing"
    expect ann.send(Server.estimates.hand_in(id, range_for(ann, id), Edit.of("", ""))) fails e
      and e.message == "You still have a comparison to make."
  })
}

test "on a phone, the question before closing has room for the longest name"
    with scenarios, test_tabs {
  play(() => {
    (lee, bo, name) = (lead_with_shelf(), joined("bo"), "W".repeat(100))
    id = post_round(lee, "SSO")
    _ = bo.send(Server.account.rename(Edit.of("bo", name)))
    give_range(bo, id, "over 5")
    tab = lee.open_tab("/rounds/{id}")
    tab.resize(390, 700)
    tab.click("Close the round")
    expect tab.has_text(css("dialog"), name)
    expect not tab.overflows_horizontally(css("dialog, dialog *"))
    boxes = tab.bounding_boxes(css("dialog, dialog button"))
    expect boxes.size == 3
    for box in boxes {
      expect box.x >= 0.0 and box.x + box.width <= 390.0
      expect box.y >= 0.0 and box.y + box.height <= 700.0
    }

    tab.click("Close and reveal")
    expect lee.send(Server.rounds.one(id)).closed_at is not none
  })
}
