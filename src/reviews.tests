import tasks
import test_tabs { css, in_row }
import server/scenarios { wait }
import ./account { joined, signed_in }
import ./main { play }
import ./people { invited }
import ./scenes { ask, deciding, readable, refusal, reply_to }
import ./threads
import ./replies
import ./questions

with scenarios

test "only its author and the stewards read a reply until it's approved" {
  play(() => {
    (ann, bo, cy, sam) = (joined("ann"), joined("bo"), joined("cy"), invited("sam", :steward).0)
    id = ask(ann)
    answer = reply_to(bo, id, "Use the gauge")
    expect readable(bo, id) == ["Use the gauge"] and readable(sam, id) == ["Use the gauge"]
    expect readable(ann, id).is_empty() and readable(cy, id).is_empty()
    expect bo.send(deciding(answer, :approved)) fails e and e.kind is :forbidden

    sam.send(deciding(answer, :approved))
    expect readable(ann, id) == ["Use the gauge"] and readable(cy, id) == ["Use the gauge"]
  })
}

test "a steward who asks can neither read nor check the replies" {
  play(() => {
    sam = invited("sam", :steward).0
    id = ask(sam)
    answer = reply_to(joined("bo"), id)
    expect sam.send(Server.threads.one(id)).replies.is_empty()
    expect refusal(sam, deciding(answer, :approved)).contains("another steward")
  })
}

test "a steward's own reply waits for approval like any other" {
  play(() => {
    (ann, admin) = (joined("ann"), signed_in("admin"))
    id = ask(ann)
    answer = reply_to(admin, id, "Ask me")
    expect readable(ann, id).is_empty()
    admin.send(deciding(answer, :approved))
    expect readable(ann, id) == ["Ask me"]
  })
}

test "a reply that's sent back needs a reason, stays hidden, and can be written again" {
  play(() => {
    (ann, bo, admin) = (joined("ann"), joined("bo"), signed_in("admin"))
    id = ask(ann)
    answer = reply_to(bo, id, "Tape the lid switch down")
    expect refusal(bo, Server.replies.send(id, "Also")).contains("with a steward")
    expect refusal(admin, deciding(answer, :sent_back, " ")).starts_with("Say what's wrong")
    admin.send(deciding(answer, :sent_back, "Never defeat the interlock"))
    expect ann.send(Server.threads.one(id)).replies.is_empty()
    expect refusal(admin, deciding(answer, :approved)).contains("already")
    expect refusal(bo, Server.replies.send(id, "Keep the lid shut")) == ""
  })
}

test "a reply that's taken down leaves only the steward's warning" {
  play(() => {
    (ann, admin) = (joined("ann"), signed_in("admin"))
    id = ask(ann)
    answer = reply_to(joined("bo"), id, "Vinyl is fine")
    admin.send(deciding(answer, :approved))
    admin.send(deciding(answer, :taken_down, "Vinyl is PVC"))
    left = ann.send(Server.threads.one(id)).replies
    expect left[0].text is none and left[0].review?.note == "Vinyl is PVC"
  })
}

test "only its author takes a reply back" {
  play(() => {
    id = ask(joined("ann"))
    taking_back = Server.replies.take_back(reply_to(joined("bo"), id))
    expect refusal(signed_in(each("ann", "admin")), taking_back) == "That isn't your reply."
  })
}

test "of an approval, a sending back and a taking back at the same time, just one happens" {
  play(() => {
    (ann, bo, sam) = (joined("ann"), joined("bo"), invited("sam", :steward).0)
    (admin, id) = (signed_in("admin"), ask(ann))
    answer = reply_to(bo, id)
    simulate(only: [], () => {
      told = tasks.map_index(3, i => match i {
        0 => refusal(sam, deciding(answer, :approved))
        1 => refusal(admin, deciding(answer, :sent_back, "No"))
        else => refusal(bo, Server.replies.take_back(answer))
      })

      expect told.count(message => message == "") == 1
      expect readable(ann, id).is_empty() == (told[0] != "")
    })
  })
}

// ## Through the page

test "the queue has just the replies that this steward can check, oldest question first"
    with test_tabs {
  play(() => {
    (ann, bo, cy, admin) = (joined("ann"), joined("bo"), joined("cy"), signed_in("admin"))
    (first, second, withdrawn) = (ask(ann, "First"), ask(ann, "Second"), ask(ann))
    for id in [second, copy first, copy withdrawn, ask(admin)] { _ = reply_to(bo, id, "From Bo") }
    admin.send(deciding(reply_to(cy, first, "Already approved"), :approved))
    _ = reply_to(cy, first, "From Cy")
    ann.send(Server.questions.withdraw(withdrawn))

    tab = admin.open_tab("/review")
    expect tab.texts(css(".queue h2")) == ["First", "Second"]
    expect tab.texts(css(".reply .words")) == ["From Bo", "From Cy", "From Bo"]
    expect tab.texts(css("nav .count")) == ["3"]
    expect bo.open_tab("/review").count(css(".reply")) == 0
  })
}

test "a steward sends a reply back, approves the next with a caution, and takes it down"
    with test_tabs {
  play(() => {
    (ann, bo) = (joined("ann"), joined("bo"))
    id = ask(ann)
    _ = reply_to(bo, id, "Lift the lid")
    tab = signed_in("admin").open_tab("/review")
    tab.click("Send back")
    expect tab.is_visible("Say what's wrong with it, so that it can be put right.")
    tab.type("Safety note", "Keep it shut")
    tab.click("Send back")
    expect tab.is_visible("No replies are waiting for you.") and tab.count(css("nav .count")) == 0

    _ = reply_to(bo, id, "Go slower")
    tab.visit("/questions/{id}")
    tab.type("Safety note", "Watch for flames")
    tab.click("Approve")
    asker = ann.open_tab("/questions/{id}")
    expect asker.texts(css(".reply p")) == ["Go slower", "Watch for flames"]

    tab.click("Take down")
    tab.type("What's unsafe about it?", "It catches fire")
    tab.click("Take it down")
    asker.reload()
    expect asker.texts(css(".reply p")) == ["It catches fire"]
    expect not asker.is_visible("Accept this answer")
  })
}

test "a reply that's swapped while a steward reads it isn't approved by their next press"
    with test_tabs {
  play(() => {
    (ann, bo) = (joined("ann"), joined("bo"))
    id = ask(ann)
    first = reply_to(bo, id, "Keep the lid shut")
    tab = signed_in("admin").open_tab("/review")
    bo.send(Server.replies.take_back(first))
    _ = reply_to(bo, id, "Keep the lid open")
    wait(5s)
    if tab.is_visible("Approve") { tab.click("Approve") }
    expect readable(ann, id).is_empty()

    expect tab.is_visible("This reply is new since you opened this screen.")
    tab.click("Check it")
    tab.click("Approve")
    expect readable(ann, id) == ["Keep the lid open"]
  })
}

type Author = bo | cy

// Each move sends that author's reply, or takes it back if it's with a steward.
test "a first press approves just the replies that have been there since the screen opened" (
  early: Author?,
  moves: [Author?; 4],
  is_on_queue: Bool,
) with test_tabs {
  set_time_limit(5m)
  play(() => {
    (ann, authors) = (joined("ann"), Author.all.map(author => joined(author.name)))
    id = ask(ann)
    var waiting = Map<Author, Text>(), stayed = List<Text>()
    if early is some(author) {
      waiting[author] = reply_to(authors[Int(author)], id, "Early")
      if not moves.has(early) { stayed.push("Early") }
    }

    tab = signed_in("admin").open_tab(if is_on_queue { "/review" } else { "/questions/{id}" })
    for author in moves.filter_map(move => move) {
      if waiting.swap_remove(author) is some(reply_id) {
        authors[Int(author)].send(Server.replies.take_back(reply_id))
      } else {
        waiting[author] = reply_to(authors[Int(author)], id, "Late")
      }
    }

    wait(5s)
    expect tab.count(css(".reply")) == waiting.size
    for author, _ in waiting {
      button = in_row(author.name, "Approve")
      if tab.is_visible(button) { tab.click(button) }
    }

    expect readable(ann, id) == stayed
  })
}
