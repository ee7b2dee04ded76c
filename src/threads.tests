// A question's screen, as each of the people involved uses it.
import test_tabs { BrowserTab, css }
import server/scenarios { becomes_true, wait }
import ./account { joined, signed_in }
import ./main { play }
import ./questions
import ./replies
import ./scenes { Cast, answer, ask, deciding, full_cast, get_help, readable, refusal, reply_to }

with scenarios, test_tabs

fn send_reply(tab: BrowserTab, text: Str) {
  tab.type("Your reply", text)
  tab.click("Send reply")
}

test "a reply goes from the member whose turn it is, through a steward, to the asker" {
  play(() => {
    (ann, bo, cy) = (joined("ann"), joined("bo"), joined("cy"))
    get_help(ann)
    id = ask(bo)
    (helper, asker) = (ann.open_tab("/questions/{id}"), bo.open_tab("/questions/{id}"))
    onlooker = cy.open_tab("/questions/{id}")
    expect onlooker.texts(css(".timeline strong"))
      == ["Asked by bo", "Offered to ann", "Open to everyone", "An answer is accepted"]
    expect onlooker.texts(css(".timeline .current small")) == ["48 hours left"]
    expect onlooker.count(css("main button")) == 0 and not asker.is_visible("Send reply")

    send_reply(helper, "Use the gauge")
    expect becomes_true(5s, () => asker.is_visible("1 reply is with a steward for a safety check."))
    expect not asker.screen().contains("gauge")

    signed_in("admin").send(deciding(ann.send(Server.threads.one(id)).replies[0].id, :approved))
    expect becomes_true(5s, () => asker.is_visible("Use the gauge"))
    asker.click("Accept this answer")
    asker.click("Accept")
    expect asker.is_visible("You're now first in line for Focusing.")
    expect asker.texts(css(".timeline .done strong"))
      == ["Asked by you", "Offered to ann", "Answered by ann"]
  })
}

test "an open screen offers the reply form once the turn is passed, or runs out" {
  play(() => {
    (ann, cy) = (joined("ann"), joined("cy"))
    get_help(ann)
    address = "/questions/{ask(joined("bo"))}"
    wait(47h + 59m)
    tab = cy.open_tab(address)
    expect tab.is_visible("1 minute left") and not tab.is_visible("Send reply")

    outcome = each("ann passed", "The two days ran out")
    if outcome == "ann passed" {
      helper = ann.open_tab(address)
      helper.click("Pass")
      helper.click("Yes, pass")
      expect not helper.is_visible("Your turn to answer")
    } else {
      wait(1m)
    }

    expect becomes_true(5s, () => tab.is_visible("Send reply")) and tab.is_visible(outcome)
  })
}

test "a reply is sent once, whatever the network does" {
  play(() => {
    (bo, id) = (joined("bo"), ask(joined("ann")))
    tab = bo.open_tab("/questions/{id}")
    tab.set_network(each(:lost_request(1), :lost_reply(1), :repeat(5s)))
    send_reply(tab, "Use the gauge")
    wait(45s)
    expect readable(bo, id) == ["Use the gauge"] and tab.is_visible("Take back and edit")
  })
}

test "a reply that's taken back or sent back returns to the form" {
  play(() => {
    (bo, id) = (joined("bo"), ask(joined("ann")))
    signed_in("admin").send(deciding(reply_to(bo, id, "Lift the lid"), :sent_back, "Keep it shut"))
    tab = bo.open_tab("/questions/{id}")
    expect tab.is_visible("Sent back by Admin") and tab.is_visible("Keep it shut")
    tab.click("Rewrite it")
    expect tab.value("Your reply") == "Lift the lid"

    send_reply(tab, "Use the guage")
    tab.click("Take back and edit")
    expect tab.value("Your reply") == "Use the guage" and readable(bo, id) == ["Lift the lid"]
  })
}

test "someone whose reply arrives after the question is withdrawn is told so" {
  play(() => {
    ann = joined("ann")
    address = "/questions/{ask(ann)}"
    (asker, helper) = (ann.open_tab(address), joined("bo").open_tab(address))
    helper.set_network(:late_request(3s))
    send_reply(helper, "Use the gauge")
    asker.click("Withdraw this question")
    asker.click("Withdraw")
    expect becomes_true(10s, () => helper.is_visible("This question has been withdrawn."))
    wait(10s)
    expect helper.count(css(".reply")) == 0
  })
}

test "a turn's banner follows its member's reply, and leaves their board once that's approved" {
  play(() => {
    Cast { admin, ann, bo, .. } = full_cast()
    get_help(ann)
    id = ask(bo)
    first = reply_to(ann, id)
    (tab, board) = (ann.open_tab("/questions/{id}"), ann.open_tab("/"))
    expect tab.is_visible("Your reply is with a steward, on its way to Bo.")

    admin.send(deciding(first, :sent_back, "No"))
    sent_back = "A steward has left a note on your reply. There's still time for another try."
    expect becomes_true(5s, () => tab.is_visible(sent_back)) and board.count(css(".turn")) == 1

    admin.send(deciding(reply_to(ann, id), :approved))
    expect becomes_true(5s, () => tab.is_visible("Your reply has reached Bo. Thank you!"))
    expect becomes_true(5s, () => board.count(css(".turn")) == 0)
  })
}

test "a question that's withdrawn during its turn says so, and its reply can only be taken back" {
  play(() => {
    Cast { admin, ann, bo, cy, .. } = full_cast()
    get_help(ann)
    id = ask(bo)
    reply_id = reply_to(ann, id)
    bo.send(Server.questions.withdraw(id))

    tab = cy.open_tab("/questions/{id}")
    expect tab.texts(css(".timeline strong")) == ["Asked by Bo", "Offered to Ann", "Withdrawn"]
    expect tab.texts(css(".timeline small"))[1..]
      == ["It was closed within the two days", "It takes no more replies"]

    approving = deciding(reply_id, :approved)
    expect refusal(admin, approving) == "This question has been withdrawn."
    ann.send(Server.replies.take_back(reply_id))
    expect refusal(admin, approving) == "Its author has taken that reply back."
  })
}

test "a refresher has the answer's safety note, and goes when that answer is taken down" {
  play(() => {
    Cast { admin, ann, bo, .. } = full_cast()
    reply_id = reply_to(bo, ask(ann), "Use the gauge")
    admin.send(deciding(reply_id, :approved, "Watch for flames"))
    ann.send(Server.questions.accept(reply_id))
    id = ask(bo)
    tab = ann.open_tab("/questions/{id}")
    expect tab.texts(css(".refresher h2, .refresher blockquote, .refresher p"))
      == ["What Bo told you", "Use the gauge", "Safety note: Watch for flames"]

    admin.send(deciding(reply_id, :taken_down, "Unsafe"))
    expect becomes_true(5s, () => tab.count(css(".refresher")) == 0)
    if each(true, false) {
      send_reply(tab, "Try a ramp")
      expect readable(ann, id) == ["Try a ramp"]
    } else {
      tab.click("Pass")
      tab.click("Yes, pass")
      expect ann.send(Server.threads.one(id)).turn?.ending == :passed
    }
  })
}

// ## Keeping what an author wrote

test "a reply that's taken back is still there after a reload, or if it can't be sent again" {
  play(() => {
    (ann, bo) = (joined("ann"), joined("bo"))
    id = ask(ann)
    _ = reply_to(bo, id, "Use the gauge")
    is_answered = each(false, true)
    if is_answered { answer(signed_in("admin"), ann, id) }
    tab = bo.open_tab("/questions/{id}")
    tab.click("Take back and edit")
    expect not readable(bo, id).has("Use the gauge")
    if not is_answered { tab.reload() }
    expect tab.value("Your reply") == "Use the gauge"
    expect tab.is_visible("Send reply") == not is_answered
  })
}

test "rewriting a reply doesn't replace what's been typed since" {
  play(() => {
    (bo, id) = (joined("bo"), ask(joined("ann")))
    signed_in("admin").send(deciding(reply_to(bo, id, "Lift the lid"), :sent_back, "Keep it shut"))
    tab = bo.open_tab("/questions/{id}")
    tab.type("Your reply", "Use the gauge")
    tab.click("Rewrite it")
    expect tab.value("Your reply") == "Use the gauge\n\nLift the lid"
  })
}

type Move = write | send | take_back | send_back | rewrite | reload | look_away | close

test "whatever happens next, all that an author wrote is still on their screen" (moves: [Move; 8]) {
  set_time_limit(5m)
  play(() => {
    (ann, bo, admin) = (joined("ann"), joined("bo"), signed_in("admin"))
    id = ask(ann)
    _ = reply_to(bo, id, "(first)")
    tab = bo.open_tab("/questions/{id}")
    var written: List<Text> = ["(first)"]
    for step, move in moves {
      thread = bo.send(Server.threads.one(id))
      match move {
        :write => if tab.is_visible("Send reply") {
          written.push("({step})")
          tab.type("Your reply", tab.value("Your reply") + "({step})")
        }
        :send => if tab.is_visible("Send reply") and tab.value("Your reply") != "" {
          tab.click("Send reply")
        }
        :take_back => if tab.is_visible("Take back and edit") { tab.click("Take back and edit") }
        :send_back => if thread.replies.first_where(it => it.may_take_back) is some(reply) {
          admin.send(deciding(reply.id, :sent_back, "No"))
        }
        :rewrite => if tab.count("Rewrite it") == 1 { tab.click("Rewrite it") }
        :reload => tab.reload()
        :look_away => {
          tab.click("Board")
          tab.back()
        }
        :close => if thread.listing.stage is :open { answer(admin, ann, id) }
      }

      wait(3s)
      screen = tab.screen()
      expect written.filter(words => not screen.contains(words)) == []
    }
  })
}
