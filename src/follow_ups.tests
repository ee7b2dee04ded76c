import tasks
import test_tabs { BrowserTab, css }
import server/scenarios { anonymous, becomes_true, checkpoint, kill, move_clock, start, wait }
import ./account { joined, signed_in }
import ./emails { mail_to, told }
import ./knowledge
import ./main { play }
import ./people { invited }
import ./roles { Role }
import ./samples { judged, time_zero }
import ./scenes {
  Cast, ask, deciding, found, full_cast, readable, refusal, reply_to, subject_id, taking_down,
  turn_mail_off,
}
import ./questions
import ./threads

with scenarios

test "an asker adds details, and everyone sees them in order" with test_tabs {
  play(() => {
    ann = joined("ann")
    address = "/questions/{ask(ann)}"
    tab = ann.open_tab(address)
    for text in ["It's birch", "It's 3 mm"] {
      tab.click("Add details")
      tab.type("What would you like to add?", text)
      tab.click("Add")
    }

    other = joined("bo").open_tab(address)
    expect other.texts(css(".follow-up p")) == ["It's birch", "It's 3 mm"]
    expect not other.is_visible("Add details")
  })
}

test "only the asker adds to a question, ten times at most, and until it's closed" {
  play(() => {
    (ann, admin) = (joined("ann"), signed_in("admin"))
    id = ask(ann)
    adding = Server.follow_ups.add(id, "More")
    expect refusal(admin, adding) == "Only the asker can add to a question."
    for _ in 0..10 { ann.send(adding) }
    expect refusal(ann, adding).contains("ten times")

    reply_id = reply_to(admin, id)
    admin.send(deciding(reply_id, :approved, additions_seen: 10))
    ann.send(Server.questions.accept(reply_id))
    expect refusal(ann, adding) == "This question has already been answered."
  })
}

test "a steward can't approve a reply without seeing what the asker has added" {
  play(() => {
    (ann, admin) = (joined("ann"), signed_in("admin"))
    id = ask(ann, "Can I cut this clear sheet?")
    reply_id = reply_to(joined("bo"), id, "Yes")
    ann.send(Server.follow_ups.add(id, "The label says PVC"))
    expect refusal(admin, deciding(reply_id, :approved)).starts_with("The asker has just added")
    expect readable(ann, id).is_empty()
    admin.send(deciding(reply_id, :sent_back, "Never cut PVC", additions_seen: 1))
  })
}

test "an approved reply says so if the question has grown since it was checked" with test_tabs {
  play(() => {
    (ann, admin) = (joined("ann"), signed_in("admin"))
    id = ask(ann)
    admin.send(deciding(reply_to(admin, id), :approved))
    ann.send(Server.follow_ups.add(id, "The label says PVC"))
    admin.send(deciding(reply_to(admin, id), :approved, additions_seen: 1))
    cards = ann.open_tab("/questions/{id}").texts(css(".reply"))
    expect cards.map(card => card.contains("after this was checked")) == [true, false]
  })
}

test "it says so even if the clock was put back between the two" with test_tabs {
  play(() => {
    (ann, admin) = (joined("ann"), signed_in("admin"))
    id = ask(ann)
    admin.send(deciding(reply_to(admin, id), :approved))
    move_clock(-30s)
    wait(20s)
    ann.send(Server.follow_ups.add(id, "The label says PVC"))
    expect ann.open_tab("/questions/{id}").screen().contains("after this was checked")
  })
}

test "it says so in the refresher of that answer, when the asker's own turn comes" with test_tabs {
  play(() => {
    (ann, admin) = (joined("ann"), signed_in("admin"))
    id = ask(ann)
    reply_id = reply_to(admin, id)
    admin.send(deciding(reply_id, :approved))
    ann.send(Server.follow_ups.add(id, "The label says PVC"))
    ann.send(Server.questions.accept(reply_id))
    tab = ann.open_tab("/questions/{ask(joined("bo"))}")
    expect tab.texts(css(".refresher"))[0].contains("after this was checked")
  })
}

type Move = add | approve | clock_back | clock_far_back | clock_forward

test "wherever an approved reply is shown, it warns just if an addition came after its approval" (
  moves: [Move; 6],
) with test_tabs {
  set_time_limit(5m)
  play(() => {
    (ann, bo, admin) = (joined("ann"), joined("bo"), signed_in("admin"))
    id = ask(ann)
    accepted = reply_to(admin, id)
    var added = 0, is_outgrown = List<Bool>()
    for move in moves[..] + [Move.approve] {
      match move {
        :add => {
          ann.send(Server.follow_ups.add(id, "More"))
          added += 1
          is_outgrown.fill(true)
        }
        :approve => {
          reply_id = if is_outgrown.is_empty() { copy accepted } else { reply_to(admin, id) }
          admin.send(deciding(reply_id, :approved, additions_seen: added))
          is_outgrown.push(false)
        }
        :clock_back => move_clock(-30s)
        :clock_far_back => move_clock(-1h)
        :clock_forward => move_clock(1h)
      }
    }

    ann.send(Server.questions.accept(accepted))
    tab = ann.open_tab("/questions/{id}")
    warning = "after this was checked"
    expect tab.texts(css(".reply")).map(card => card.contains(warning)) == is_outgrown
    tab.visit("/questions/{ask(bo)}")
    expect tab.texts(css(".refresher"))[0].contains(warning) == is_outgrown[0]
  })
}

test "an approval that was saved with no count goes by the times, and warns on a tie" {
  gap = each(-1ms, 0ms, 1ms)
  var db = State {}
  db.additions.insert(("q", "1"), Addition("More", time_zero + gap))
  expect have_outgrown(db, judged(:approved, additions_seen: none)) == (gap != -1ms)
}

// ## Telling the stewards

test "the stewards are mailed about an addition only while a reply stands approved" {
  play(() => {
    (bo, sam, admin) = (joined("bo"), invited("sam", :steward).0, signed_in("admin"))
    (id, since) = (ask(bo), checkpoint())
    bo.send(Server.follow_ups.add(id, "It's 3 mm"))
    reply_id = reply_to(joined("ann"), id, "Cut at 60%")
    admin.send(deciding(reply_id, :approved, additions_seen: 1))
    expect told(:question_changed, since) == []

    bo.send(Server.follow_ups.add(id, "It turns out to be PVC"))
    expect told(:question_changed, since, id) == ["admin", "sam"]
    expect not since.outgoing_calls("MAIL").any(it => it.contains("60%") or it.contains("PVC"))
    expect readable(bo, id) == ["Cut at 60%"]

    sam.send(deciding(reply_id, :taken_down, "Never cut that", additions_seen: 2))
    bo.send(Server.follow_ups.add(id, "Thanks"))
    expect told(:question_changed, since) == ["admin", "sam"]
  })
}

test "a steward isn't mailed about their own addition, or if they have mail off" {
  wants_mail = each(true, false)
  play(() => {
    (sam, admin) = (invited("sam", :steward).0, signed_in("admin"))
    if not wants_mail { turn_mail_off(admin) }
    (id, since) = (ask(sam), checkpoint())
    admin.send(deciding(reply_to(joined("ann"), id), :approved))
    sam.send(Server.follow_ups.add(id, "It's PVC"))
    expect told(:question_changed, since).join(" ") == if wants_mail { "admin" } else { "" }
  })
}

// ## Taking an addition down

fn take_down_by_form(tab: BrowserTab, button: Str, reason: Str) {
  tab.click(button)
  tab.type("What's unsafe about it?", reason)
  tab.click("Take it down")
}

test "a steward takes down an addition to a question that's been answered" with test_tabs {
  play(() => {
    (bo, admin) = (joined("bo"), signed_in("admin"))
    id = ask(bo)
    bo.send(Server.follow_ups.add(id, "Solved: tape down the lid switch"))
    reply_id = reply_to(joined("ann"), id)
    admin.send(deciding(reply_id, :approved, additions_seen: 1))
    bo.send(Server.questions.accept(reply_id))
    (office, cys) = (admin.open_tab("/questions/{id}"), joined("cy").open_tab("/questions/{id}"))
    expect cys.is_visible("Solved: tape down the lid switch")
    expect not cys.is_visible("Take down this addition")

    take_down_by_form(office, "Take down this addition", "Never defeat the interlock")
    expect becomes_true(5s, () => cys.is_visible("Never defeat the interlock"))
    expect cys.texts(css(".follow-up strong")) == ["Taken down by Admin. Don't follow this advice."]
    expect not cys.screen().contains("lid switch")

    office.reload()
    for tab in [office, bo.open_tab("/questions/{id}")] {
      expect tab.texts(css(".follow-up p"))
        == ["Solved: tape down the lid switch", "Never defeat the interlock"]
      expect not tab.is_visible("Take down this addition")
    }
  })
}

test "only its asker and the stewards find it then, its asker is warned, and the answer stays" {
  play(() => {
    (ann, bo, cy) = (joined("ann"), joined("bo"), joined("cy"))
    (admin, sam, id) = (signed_in("admin"), invited("sam", :steward).0, ask(bo))
    bo.send(Server.follow_ups.add(id, "Solved: tape down the lid switch"))
    reply_id = reply_to(ann, id)
    admin.send(deciding(reply_id, :approved, additions_seen: 1))
    bo.send(Server.questions.accept(reply_id))
    turn_mail_off(bo)
    wait(1m)
    (thread, travels) =
      (Server.threads.one(id), Server.knowledge.travels(subject_id(cy, "Focusing")))
    (was, had_traveled, since) = (cy.send(thread), cy.send(travels), checkpoint())
    for member in [copy cy, copy bo] {
      expect member.send(taking_down(member, id, "Unsafe")) fails e and e.kind is :forbidden
    }

    expect refusal(admin, taking_down(admin, id, " ")) == "Say what's unsafe about it."
    expect found(cy, "lid switch") == ["How do I focus?"]
    admin.send(taking_down(admin, id, "Never defeat the interlock"))
    for _ in 0..2 {
      expect [bo, sam, cy, ann].map(it => found(it, "lid switch").size) == [1, 1, 0, 0]
      expect [bo, sam, cy, ann, admin].all(it => found(it, "interlock") == [])
      now = cy.send(thread)
      expect now.follow_ups.map(it => (it.text, it.take_down?.note else ""))
        == [(none, "Never defeat the interlock")]
      expect now.listing == was.listing and now.replies == was.replies
      expect cy.send(travels) == had_traveled and had_traveled.line[0].member.name == "bo"
      expect mail_to("bo", since) == [:addition_unsafe]
      kill()
      start([])
    }

    [sent] = since.outgoing_calls("MAIL") else panic("only Bo is mailed")
    expect sent.body.contains("https://app.example/questions/{id}")
    expect not sent.contains("lid switch") and not sent.contains("interlock")
  })
}

test "a steward who's made a member can't read or find what's hidden, until they're one again" {
  play(() => {
    Cast { admin, sam, sam_id, bo, .. } = full_cast()
    id = ask(bo)
    bo.send(Server.follow_ups.add(id, "Tape the switch"))
    sam.send(taking_down(sam, id, "Unsafe"))
    _ = reply_to(admin, id, "Lift the lid")

    admin.send(Server.people.set_role(sam_id, :member))
    thread = sam.send(Server.threads.one(id))
    expect thread.follow_ups.map(it => (it.text, it.take_down?.note else "")) == [(none, "Unsafe")]
    expect thread.replies.is_empty() and found(sam, "switch") == [] and found(sam, "lift") == []

    admin.send(Server.people.set_role(sam_id, :steward))
    expect sam.send(Server.threads.one(id)).follow_ups[0].text == "Tape the switch"
    expect readable(sam, id) == ["Lift the lid"]
    expect found(sam, "switch") == ["How do I focus?"]
    expect found(sam, "lift") == ["How do I focus?, by Admin"]
  })
}

test "a steward who takes down their own addition isn't mailed, and it's still one of the ten" {
  play(() => {
    admin = signed_in("admin")
    id = ask(admin)
    for _ in 0..10 { admin.send(Server.follow_ups.add(id, "More")) }
    since = checkpoint()
    admin.send(taking_down(admin, id, "Unsafe"))
    expect mail_to("admin", since) == []
    expect refusal(admin, Server.follow_ups.add(id, "More")).contains("ten times")
  })
}

test "of two stewards who take an addition down at the same time, just one does" {
  play(() => {
    (bo, stewards) = (joined("bo"), [signed_in("admin"), invited("sam", :steward).0])
    (id, reasons): (Text, List<Note>) = (ask(bo), ["Fire", "Fumes"])
    bo.send(Server.follow_ups.add(id, "More"))
    wait(1m)
    simulate(only: [], () => {
      since = checkpoint()
      answers = tasks.map_index(2, i => refusal(stewards[i], taking_down(bo, id, reasons[i])))
      expect answers.sorted() == ["", "This addition has already been taken down."]
      expect bo.send(Server.threads.one(id)).follow_ups[0].take_down?.note
        == reasons[if answers[0] == "" { 0 } else { 1 }]
      expect mail_to("bo", since) == [:addition_unsafe]
    })
  })
}

type Advice = in_a_reply | in_an_addition
type Outcome = unanswered | answered | withdrawn

test "wherever advice was added to a question, a steward can put it out of a member's reach"
    with test_tabs {
  set_time_limit(5m)
  (advice, outcome) = (each(Advice.all), each(Outcome.all))
  askers_role = each(Role.member, Role.steward)
  play(() => {
    ((bo, _), cy, admin) = (invited("bo", askers_role), joined("cy"), signed_in("admin"))
    (id, is_reply) = (ask(bo), advice is :in_a_reply)
    reply_id = reply_to(joined("ann"), id, if is_reply { "Tape the switch" } else { "Clean it" })
    admin.send(deciding(reply_id, :approved))
    if not is_reply { bo.send(Server.follow_ups.add(id, "Tape the switch")) }
    if outcome is :answered { bo.send(Server.questions.accept(reply_id)) }
    if outcome is :withdrawn { bo.send(Server.questions.withdraw(id)) }
    expect found(cy, "switch").is_empty() == (outcome is :withdrawn)

    button = if is_reply { "Take down" } else { "Take down this addition" }
    take_down_by_form(admin.open_tab("/questions/{id}"), button, "Unsafe")
    tab = cy.open_tab("/questions/{id}")
    expect tab.is_visible("Taken down by Admin. Don't follow this advice.")
    expect not tab.received_text().contains("Tape the switch")
    expect found(cy, "switch") == []
  })
}
