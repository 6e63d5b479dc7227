import tasks
import server/scenarios { TestClient, kill, start }
import ./account { joined }
import ./helpers { give_answers, lead_with_shelf, post_round, question_for }
import ./main { play }
import ./shelf

fn estimate_of(person: TestClient, round_id: Str) -> MyEstimate {
  person.send(Server.estimates.mine(round_id)) else panic("the round is open")
}

test "each person has their own range in each round, which outlasts a restart" with scenarios {
  play(() => {
    (lee, ann) = (lead_with_shelf(), joined("ann"))
    (sso, audit) = (post_round(lee, "SSO"), post_round(lee, "Audit log"))
    give_answers(ann, sso, [:bigger, :smaller, :bigger])
    give_answers(lee, sso, [:smaller])
    kill()
    start([])
    expect estimate_of(ann, sso).range == Range { low: 8, high: 13 }
    expect estimate_of(lee, sso).range == Range { high: 5 }
    expect estimate_of(ann, audit).range == Range {}
  })
}

test "of opposite answers from two devices at once, just one is taken" with scenarios {
  play(() => {
    (id, ann) = (post_round(lead_with_shelf(), "SSO"), joined("ann"))
    (question, verdicts) = (question_for(ann, id), [Verdict.bigger, Verdict.smaller])
    simulate(only: [], () => {
      replies =
        tasks.map_index(2, i => ann.post_call(Server.estimates.answer(question, verdicts[i])))
      expect replies.count(reply => reply.status() == 200) == 1
      expect replies.count(reply => reply.contains("The comparison has changed")) == 1
    })

    expect estimate_of(ann, id).answers.size == 1
  })
}

test "an answer is saved once, even if the server crashes or its disk fails" with scenarios {
  play(() => {
    (id, ann) = (post_round(lead_with_shelf(), "SSO"), joined("ann"))
    answering = Server.estimates.answer(question_for(ann, id), :bigger)
    same_call = ann.with_header("idempotency-key", "first-answer")
    _ = simulate(() => same_call.post_call(answering))
    same_call.send(answering)
    expect estimate_of(ann, id).answers.size == 1
  })
}

test "taking an answer back takes the later ones with it" with scenarios {
  play(() => {
    (id, ann) = (post_round(lead_with_shelf(), "SSO"), joined("ann"))
    give_answers(ann, id, [:bigger, :smaller, :bigger])
    taking_back = Server.estimates.take_back(id, estimate_of(ann, id).answers[1].task.id)
    ann.send(taking_back)
    expect estimate_of(ann, id).range == Range { low: 5 }
    expect ann.send(taking_back) fails e and e.message == "You've already taken that answer back."
  })
}

test "an open round keeps the shelf that it was posted with" with scenarios {
  play(() => {
    (lee, ann) = (lead_with_shelf(), joined("ann"))
    id = post_round(lee, "SSO")
    for shelved in lee.send(Server.shelf.list()) { lee.send(Server.shelf.remove(Seen.of(shelved))) }
    give_answers(ann, id, [:smaller, :bigger, :bigger])
    expect estimate_of(ann, id).range == Range { low: 3, high: 5 }
  })
}
