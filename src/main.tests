// Scenes run the real main on a simulated network, disk and clock.
import test_tabs { css, open_tab }
import server/scenarios { becomes_true, checkpoint }
import ./account { joined, mailed_code, sign_in_by_form }  // `joined` is for stet eval.

// Starts the server and runs a scene.
pub fn play(scene: fn()) { scenarios.run(main, settings: scene_settings(), scene) }

// Put any settings that the server needs here, as in "LIMIT=5".
pub fn scene_settings() -> List<Text> {
  [
    "ADMIN_EMAIL=admin@example.com",
    "ADMIN_PASSWORD=a-password",
    "SMTP={scenarios.mail_relay_address("smtp")}",
    "MAIL_FROM=app@example.com",
    "SITE_URL=https://app.example",
  ]
}

test "the example in README.md goes as it says" with scenarios, test_tabs {
  play(() => {
    lead = open_tab("/")
    sign_in_by_form(lead, "admin", "a-password")
    for button in ["Shelf", "Paste a list"] { lead.click(button) }
    lead.paste(
      css("textarea"),
      "Typo, 1\nExport, 2\nLogin, 3\nWebhooks, 5\nSearch, 8\nBilling, 13\nMigration, 21",
    )
    lead.click("Add them all")

    since = checkpoint()
    lead.click("People")
    lead.type("Their name", "Ann")
    lead.type("Their email", "ann@example.com")
    lead.click("Invite")
    ann = open_tab("/reset#{mailed_code("ann", since)}", browser: "private")
    ann.type("Password", "a-password")
    for button in ["Set password", "Sign in with it"] { ann.click(button) }
    sign_in_by_form(ann, "ann", "a-password")

    for button in ["Rounds", "Post a task"] { lead.click(button) }
    lead.type("Title", "Single sign-on")
    lead.click("Open the round")
    for (task, answer) in [("Webhooks", "Bigger"), ("Billing", "Smaller"), ("Search", "Bigger")] {
      expect lead.texts(css(".finished h2")) == [task]
      lead.click(answer)
    }

    expect lead.texts(css(".big-range")) == ["8–13 days"]
    lead.click("I'm done")

    expect becomes_true(15s, () => ann.is_visible("Single sign-on"))
    ann.click(css(".round-card"))
    for button in ["Bigger", "Smaller", "Can't tell"] { ann.click(button) }
    expect ann.texts(css(".big-range")) == ["5–13 days"]
    ann.click("I'm done")

    for button in ["Close the round", "Close and reveal"] { lead.click(button) }
    for tab in [lead, ann] {
      expect becomes_true(15s, () => tab.is_visible("Both ranges agree"))
      expect tab.texts(css(".agreed .big-range, .planning .figure")) == ["8–13 days", "5–13 days"]
    }
  })
}
