import test_tabs { css, open_tab }
import server/scenarios { TestClient, anonymous, checkpoint }
import ./account { mailed_code, sign_in_by_form, signed_in }
import ./helpers { estimate_of, give_range, lead_with_shelf, post_round }
import ./main { play }
import ./people
import ./reset
import ./roles { Role }

// Returns someone whom the admin has invited, and their account's id.
pub fn invited(name: Str, role: Role = :engineer) -> (TestClient, Text) {
  (admin, since) = (signed_in("admin"), checkpoint())
  admin.send(Server.people.invite(name, "{name}@example.com", role))
  anonymous().send(Server.reset.set_password(mailed_code(name, since), "a-password"))
  (signed_in(name), id_of(admin, name))
}

pub fn id_of(staff: TestClient, name: Str) -> Text {
  everyone = staff.send(Server.people.list())
  copy (everyone.first_where(it => it.email == "{name}@example.com") else panic("not listed")).id
}

test "an admin invites someone as a lead, demotes them, and disables them"
    with scenarios, test_tabs {
  play(() => {
    (office, since) = (signed_in("admin").open_tab("/account"), checkpoint())
    office.click("People")
    office.type("Their name", "ann")
    office.type("Their email", "ann@example.com")
    office.type("Their role", "lead")
    office.click("Invite")
    anonymous().send(Server.reset.set_password(mailed_code("ann", since), "a-password"))

    ann = signed_in("ann")
    expect ann.send(Server.people.list()).size == 2
    office.click("Make ann@example.com engineer")
    expect ann.send(Server.people.list()) fails e and e.kind is :forbidden
    office.click("Disable ann@example.com")
    expect ann.send(Server.people.list()) fails e and e.kind is :signed_out
  })
}

test "a lead can't give a role, or change their equals or an admin" with scenarios {
  play(() => {
    ((ann, _), _) = (invited("ann", :lead), invited("bo", :lead))
    inviting = Server.people.invite("cy", "cy@example.com", :lead)
    expect ann.send(inviting) fails e and e.kind is :forbidden
    for person in ann.send(Server.people.list()) {
      expect ann.send(Server.people.set_disabled(person.id, true)) fails e and e.kind is :forbidden
    }
  })
}

test "an admin can disable another, even the first, but not themselves" with scenarios {
  play(() => {
    ((ann, ann_id), first) = (invited("ann", :admin), signed_in("admin"))
    ann.send(Server.people.set_disabled(id_of(ann, "admin"), true))
    expect first.send(Server.people.list()) fails e and e.kind is :signed_out
    expect ann.send(Server.people.set_disabled(ann_id, true)) fails e and e.kind is :forbidden
  })
}

test "someone whom a lead enables again signs in afresh, and carries on where they left off"
    with scenarios, test_tabs {
  play(() => {
    (lee, (ann, ann_id)) = (lead_with_shelf(), invited("ann"))
    id = post_round(lee, "SSO")
    give_range(ann, id, "over 5")
    signed_in("admin").send(Server.people.set_disabled(ann_id, true))
    lee.open_tab("/people").click("Enable ann@example.com")
    expect estimate_of(ann, id) fails e and e.kind is :signed_out

    tab = open_tab("/rounds/{id}")
    sign_in_by_form(tab, "ann", "a-password")
    expect tab.texts(css("figcaption > *")).first() == "Over 5 days"
    expect tab.texts(css(".finished h2")) == ["Billing"]  // which took 13 days
  })
}
