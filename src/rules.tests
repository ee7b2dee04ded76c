// These tests break each rule on purpose. The mutations never do, so nothing else would notice if
// one were weakened.
import ./roles { Role }
import ./saved/profile { Profile }
import ./saved/subject { Subject }

const start = Moment.epoch()

fn sample() -> State {
  var db = State {}
  db.subjects.insert("glass", Subject { name: "Glass", summary: "" })
  for id in ["ann", "bo", "cy", "di", "sam"] { db.profiles.insert(id, Profile { name: "Someone" }) }
  db
}

// Returns the name of the first rule that the change breaks, or "". Sam is the steward.
fn broken(before: State, user_id: Str, change: fn(edit State), now: Moment = start) -> Text {
  role = if user_id == "sam" { Role.steward } else { Role.member }
  var after = copy before, tx = saved_state.fake_tx(user_id, now, role.rank())
  change(edit after)
  saved_state.run_rules(before, after, edit tx)
  if tx.broken_rule is some(rule) { "{rule.text()}" } else { "" }
}

test "only a steward can change someone else's profile" {
  renamed = Profile { name: "Ann" }
  expect broken(sample(), each("ann", "sam"), db => db.profiles.put("ann", renamed)) == ""
  expect broken(sample(), "bo", db => db.profiles.put("ann", renamed)).contains("profile")
}

test "only a steward can change a subject, and nobody can remove one" {
  wood = Subject { name: "Wood", summary: "" }
  id = each("glass", "wood")
  expect broken(sample(), "sam", db => db.subjects.put(id, wood)) == ""
  expect broken(sample(), "bo", db => db.subjects.put(id, wood)).contains("subject")
  expect broken(sample(), "sam", db => db.subjects.remove("glass")).contains("subject")
}
