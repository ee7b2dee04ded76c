import test_tabs { css, open_tab }
import server/scenarios { TestClient, anonymous, checkpoint }
import ./account { mailed_code, signed_in }
import ./main { play }
import ./people
import ./reset
import ./roles { Role }
import ./scenes { Cast, full_cast, refusal }

// Returns someone whom the admin has invited, and their account's id.
pub fn invited(name: Str, role: Role = :member) -> (TestClient, Text) {
  (admin, since) = (signed_in("admin"), checkpoint())
  admin.send(Server.people.invite(name, "{name.lower_ascii()}@example.com", role))
  anonymous().send(Server.reset.set_password(mailed_code(name, since), "a-password"))
  (signed_in(name), id_of(admin, name.lower_ascii()))
}

fn id_of(staff: TestClient, name: Str) -> Text {
  everyone = staff.send(Server.people.list())
  copy (everyone.first_where(it => it.email == "{name}@example.com") else panic("not listed")).id
}

test "an admin invites someone as a steward, demotes them, and disables them"
    with scenarios, test_tabs {
  play(() => {
    (office, since) = (signed_in("admin").open_tab("/account"), checkpoint())
    office.click("People")
    office.type("Their name", "ann")
    office.type("Their email", "ann@example.com")
    office.type("Their role", "steward")
    office.click("Invite")
    anonymous().send(Server.reset.set_password(mailed_code("ann", since), "a-password"))

    ann = signed_in("ann")
    expect ann.send(Server.people.list()).size == 2
    office.click("Change ann@example.com")
    office.click("Make member")
    expect ann.send(Server.people.list()) fails e and e.kind is :forbidden
    office.click("Change ann@example.com")
    office.click("Disable")
    expect ann.send(Server.people.list()) fails e and e.kind is :signed_out
  })
}

test "stewards can't give a role, or change their equals or an admin" with scenarios {
  play(() => {
    ((ann, _), _) = (invited("ann", :steward), invited("bo", :steward))
    inviting = Server.people.invite("cy", "cy@example.com", :steward)
    expect ann.send(inviting) fails e and e.kind is :forbidden
    for person in ann.send(Server.people.list()) {
      expect ann.send(Server.people.set_disabled(person.id, true)) fails e and e.kind is :forbidden
    }
  })
}

test "an admin can disable another, even the first, but not themselves" with scenarios {
  play(() => {
    ((ann, ann_id), first) = (invited("ann", :admin), signed_in("admin"))
    ann.send(Server.people.set_disabled(id_of(ann, "admin"), true))
    expect first.send(Server.people.list()) fails e and e.kind is :signed_out
    expect ann.send(Server.people.set_disabled(ann_id, true)) fails e and e.kind is :forbidden
  })
}

test "withdrawing an invitation ends its link and frees its name, but a member can't be withdrawn"
    with scenarios, test_tabs {
  play(() => {
    Cast { admin, sam, .. } = full_cast()
    since = checkpoint()
    admin.send(Server.people.invite("Eve", "eve@example.com", :member))
    (code, office) = (mailed_code("eve", since), sam.open_tab("/people"))
    office.click("Change eve@example.com")
    office.click("Withdraw the invitation")
    expect office.texts(css(".person small"))
      == ["admin", "ann", "bo", "cy", "sam"].map(name => "{name}@example.com")

    link = open_tab("/reset#{code}")
    link.type("Password", "a-password")
    link.click("Set password")
    expect link.is_visible("This link has been used or has expired.")
    expect refusal(admin, Server.people.invite("Eve", "other@example.com", :member)) == ""
    expect refusal(sam, Server.people.withdraw(id_of(sam, "ann")))
      == "That account may be in use, so it can't be withdrawn."
  })
}
