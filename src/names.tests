// No two accounts may be given the same name.
import calls { Edit }
import test_tabs { open_tab }
import server/scenarios { TestClient, anonymous, checkpoint, wait }
import ./account { Preferences, UserName, joined, mailed_code, signed_in }
import ./main { play }
import ./people { invited }
import ./scenes { mail_to, refusal }

with scenarios

const taken = "Someone already has that name."

fn name_of(member: TestClient) -> Text { member.send(Server.account.me()).name }

// Returns what they're told, or "" if it's saved.
fn rename(member: TestClient, name: UserName) -> Text {
  me = member.send(Server.account.me())
  was = Preferences { name: me.name, wants_mail: me.wants_mail }
  refusal(member, Server.account.update(Edit.of(was, Preferences { ..was, name })))
}

fn invite(name: UserName, address: Str) -> Text {
  refusal(signed_in("admin"), Server.people.invite(name, "{address}@example.com", :member))
}

fn everyone() -> List<Text> {
  signed_in("admin").send(Server.people.list()).map(person => person.name).sorted()
}

test "a member can't take another's name by changing its case or its spaces" {
  play(() => {
    (_, cy, dee) = (invited("Sam", :steward), joined("Cy"), joined("Dee"))
    for name in ["Admin", " admin ", "SAM"] { expect rename(dee, name) == taken }
    expect name_of(dee) == "Dee"
    for name in ["DEE", "Dee Jones"] { expect rename(dee, name) == "" and name_of(dee) == name }
    expect rename(cy, "dee   jones") == taken
    expect rename(cy, "Dee") == ""
  })
}

test "nobody joins or is invited under the name of a member, even an invited or disabled one" {
  play(() => {
    ann_id = invited("Ann").1
    signed_in("admin").send(Server.people.set_disabled(ann_id, each(false, true)))
    expect invite("Eve", "eve") == ""
    expect invite("Eve", "eve") == ""
    wait(1m)
    since = checkpoint()
    for name in ["Ann", "Eve"] {
      joining = Server.account.join(name, "new@example.com", "a-password", none)
      expect refusal(anonymous(), joining) == taken
      expect invite(name, "new") == taken
    }

    expect invite("Ann", "eve") == taken
    expect everyone() == ["Admin", "Ann", "Eve"] and mail_to("new", since) == []
  })
}

test "each form says that a name is taken, and keeps what was typed" with test_tabs {
  play(() => {
    own = joined("Dee").open_tab("/account")
    own.type("Name", "admin")
    own.click("Email me about my turns, questions and replies")
    own.click("Save")
    expect own.is_visible(taken) and own.value("Name") == "admin"
    expect signed_in("Dee").send(Server.account.me()).wants_mail

    office = signed_in("admin").open_tab("/people")
    office.type("Their name", "dee")
    office.type("Their email", "new@example.com")
    office.click("Invite")
    expect office.is_visible(taken)
    expect office.value("Their name") == "dee" and office.value("Their email") == "new@example.com"

    door = open_tab("/")
    door.click("Create an account")
    door.type("Email", "eve@example.com")
    door.type("Name", "Dee")
    door.type("Password", "a-password")
    door.click("Join")
    expect door.is_visible(taken) and door.value("Name") == "Dee"

    // This name is taken while her code is in the mail, and the code still works with another.
    since = checkpoint()
    door.type("Name", "Eve")
    door.click("Join")
    door.type("Code", mailed_code("eve", since))
    expect invite("Eve", "new") == ""
    door.click("Join")
    expect door.is_visible(taken) and door.value("Name") == "Eve"
    door.type("Name", "Eve B")
    door.click("Join")
    expect door.is_visible("Laser cutter help")
  })
}
