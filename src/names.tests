// No two accounts may be given the same name.
import random
import tasks
import test_tabs { open_tab }
import server/members
import server/rules
import server/saved_state
import server/scenarios { TestClient, anonymous, checkpoint, kill, start, wait }
import server/store
import ./account { UserName, joined, mailed_code, signed_in }
import ./emails { mail_to }
import ./main { play }
import ./people { invited }
import ./saved/profile { Profile }
import ./scenes { refusal, saving_account, turn_mail_off }
import ./state

with scenarios

const taken = "Someone already has that name."

fn name_of(member: TestClient) -> Text { member.send(Server.account.me()).name }

// Returns what they're told, or "" if it's saved.
fn rename(member: TestClient, name: UserName) -> Text {
  refusal(member, saving_account(member, name: name))
}

fn invite(name: UserName, address: Str) -> Text {
  refusal(signed_in("admin"), Server.people.invite(name, "{address}@example.com", :member))
}

fn everyone() -> List<Text> {
  signed_in("admin").send(Server.people.list()).map(person => person.name).sorted()
}

test "a member can't take another's name by changing its case or its spaces" {
  play(() => {
    (_, cy, dee) = (invited("Sam", :steward), joined("Cy"), joined("Dee"))
    for name in ["Admin", " admin ", "SAM"] { expect rename(dee, name) == taken }
    expect name_of(dee) == "Dee"
    for name in ["DEE", "Dee Jones"] { expect rename(dee, name) == "" and name_of(dee) == name }
    expect rename(cy, "dee   jones") == taken
    expect rename(cy, "Dee") == ""
  })
}

test "nobody joins or is invited under the name of a member, even an invited or disabled one" {
  play(() => {
    ann_id = invited("Ann").1
    signed_in("admin").send(Server.people.set_disabled(ann_id, each(false, true)))
    expect invite("Eve", "eve") == ""
    expect invite("Eve", "eve") == ""
    wait(1m)
    since = checkpoint()
    for name in ["Ann", "Eve"] {
      joining = Server.account.join(name, "new@example.com", "a-password", none)
      expect refusal(anonymous(), joining) == taken
      expect invite(name, "new") == taken
    }

    expect invite("Ann", "eve") == taken
    expect everyone() == ["Admin", "Ann", "Eve"] and mail_to("new", since) == []
  })
}

test "each form says that a name is taken, and keeps what was typed" with test_tabs {
  play(() => {
    own = joined("Dee").open_tab("/account")
    own.type("Name", "admin")
    own.click("Email me about my turns, questions and replies")
    own.click("Save")
    expect own.is_visible(taken) and own.value("Name") == "admin"
    expect signed_in("Dee").send(Server.account.me()).wants_mail

    office = signed_in("admin").open_tab("/people")
    office.type("Their name", "dee")
    office.type("Their email", "new@example.com")
    office.click("Invite")
    expect office.is_visible(taken)
    expect office.value("Their name") == "dee" and office.value("Their email") == "new@example.com"

    door = open_tab("/")
    door.click("Create an account")
    door.type("Email", "eve@example.com")
    door.type("Name", "Dee")
    door.type("Password", "a-password")
    door.click("Join")
    expect door.is_visible(taken) and door.value("Name") == "Dee"

    // This name is taken while her code is in the mail, and the code still works with another.
    since = checkpoint()
    door.type("Name", "Eve")
    door.click("Join")
    door.type("Code", mailed_code("eve", since))
    expect invite("Eve", "new") == ""
    door.click("Join")
    expect door.is_visible(taken) and door.value("Name") == "Eve"
    door.type("Name", "Eve B")
    door.click("Join")
    expect door.is_visible("Laser cutter help")
  })
}

// Those in a row are the same name, and no two rows are.
const spellings: List<List<Text>> = [
  ["Admin", " ADMIN", "admin\t"],
  ["Zoë Ng", "ZOË   NG ", "zoë\u{a0}ng"],
  ["ZoëNg", "zoëng", " ZOËNG "],
  ["Zoe Ng", "zoe \n ng", "ZOE NG"],
]

type Way = joining | inviting | inviting_again | renaming

// Tries to give the name to a new account, to Eve, who is invited, or to Dee.
fn choose(way: Way, name: UserName, address: Str, dee: TestClient) -> Text {
  match way {
    :inviting => invite(name, address)
    :inviting_again => invite(name, "eve")
    :renaming => rename(dee, name)
    :joining => {
      (email, since) = ("{address}@example.com", checkpoint())
      anonymous().send(Server.account.join("Anyone", email, "a-password", none))
      refusal(
        anonymous(),
        Server.account.join(name, email, "a-password", mailed_code(address, since)),
      )
    }
  }
}

test "however a name is chosen and spelled, it's refused just if another account has it" (
  seed: u32,
) {
  set_time_limit(5m)
  play(() => {
    var dice = random.new(seed), held = Map<Text, Int>()  // each account's row of `spellings`
    dee = joined("Dee")
    expect invite("Eve", "eve") == ""
    held["admin"] = 0
    for step in 0..10 {
      (way, row) = (Way.all[dice.below(Way.all.size)], dice.below(spellings.size))
      name = UserName.of(spellings[row][dice.below(3)]) else panic("it's short")
      account = match way {
        :renaming => "dee"
        :inviting_again => "eve"
        :joining | :inviting => "new{step}"
      }

      (is_taken, was) = (held.any((other, it) => other != account and it == row), everyone())
      expect choose(way, name, account, dee) == if is_taken { taken } else { "" }
      expect if is_taken { everyone() == was } else { everyone().has(name) }
      if not is_taken { held[account] = row }
      wait(1m)
    }
  })
}

test "of several who choose one name at the same time, just one gets it" {
  set_time_limit(2m)
  play(() => {
    (admin, cy, dee, since) = (signed_in("admin"), joined("Cy"), joined("Dee"), checkpoint())
    anonymous().send(Server.account.join("Kit", "kit@example.com", "a-password", none))
    joining = Server.account.join("Kit", "kit@example.com", "a-password", mailed_code("kit", since))
    simulate(only: [], () => {
      answers = tasks.map_index(4, i => match i {
        0 => rename(cy, "KIT")
        1 => rename(dee, " kit")
        2 => refusal(admin, Server.people.invite("kit", "new@example.com", :member))
        else => refusal(anonymous(), joining)
      })

      expect answers.sorted() == ["", taken, taken, taken]
      expect everyone().count(name => name.trim().lower_ascii() == "kit") == 1
    })
  })
}

// ## Names that are already shared

test "the server's settings add an admin as Admin, even if a member has that name" {
  play(() => {
    expect rename(signed_in("admin"), "Sam") == ""
    dee = joined("Dee")
    expect rename(dee, "Admin") == ""
    kill()
    start(["ADMIN_EMAIL=new@example.com"])
    expect everyone() == ["Admin", "Admin", "Sam"]
  })
}

// Profiles with no rule or index for their names, as a board's saved data may have them.
type UncheckedNames { profiles: store.Table<Text, Profile> = store.Table() }
UncheckedNames is store.Tables

UncheckedNames is saved_state.Stored {
  keeps_members = true
  keeps_jobs = true
  fn rules(_before: UncheckedNames, _after: UncheckedNames, edit _tx: saved_state.Tx) {}
}

fn save_two_anns() {
  unchecked = saved_state.Database<UncheckedNames>.new()
  with saved_state.Store = unchecked.open(state.store_options) {
    password = members.hash_password("a-password", unchecked)
    unchecked.change(rules.no_caller(), (db, tx) => {
      for address in ["ann@example.com", "other@example.com"] {
        member = members.add_account(edit tx, address, password, unchecked)
        members.confirm_address(edit tx, member.id, address, members.allowed_by_app(), unchecked)
        db.profiles.insert(member.id, Profile { name: "Ann" })
      }
    })
  }
}

test "two members who are both saved as Ann keep that name, until one gives it up" {
  scenarios.run(
    () => {
      save_two_anns()
      main.main()
    },
    () => {
      (ann, other) = (signed_in("ann"), signed_in("other"))
      for member in [copy ann, copy other] {
        turn_mail_off(member)
        expect name_of(member) == "Ann" and not member.send(Server.account.me()).wants_mail
      }

      expect rename(ann, "Ann B") == ""
      expect rename(ann, "Ann") == taken and name_of(other) == "Ann"
    },
  )
}
