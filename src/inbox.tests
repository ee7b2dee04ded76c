import test_tabs { css }
import server/scenarios { becomes_true, wait }
import ./account { joined, signed_in }
import ./main { play }
import ./scenes { answer, ask, deciding, get_help, reply_to }

with scenarios, test_tabs

test "a member's turn comes to the top of their board, with the answer that last helped them" {
  play(() => {
    (ann, bo, admin) = (joined("ann"), joined("bo"), signed_in("admin"))
    slow_question = ask(ann, "Which gauge?")
    get_help(ann)
    answer(admin, ann, slow_question)
    get_help(ann, "Engraving glass")
    get_help(bo)
    _ = ask(bo, "Blurry")
    wait(12h - 1m)

    expect not bo.open_tab("/").is_visible("Your turn to answer")
    tab = ann.open_tab("/")
    expect tab.texts(css(".turn h2, .turn strong")) == ["Blurry", "36 hours left"]
    expect (tab.attribute(css(".beam div"), "style") else "").contains("75%")
    tab.click("Read and reply")
    expect tab.texts(css(".refresher a, .refresher blockquote")) == ["Which gauge?", "Like this"]
  })
}

test "an asker is told of replies once they're approved, until they accept one" {
  play(() => {
    (ann, bo) = (joined("ann"), joined("bo"))
    get_help(ann)
    reply_id = reply_to(bo, ask(ann, "Blurry"))
    tab = ann.open_tab("/")
    expect tab.count(css(".replied")) == 0
    signed_in("admin").send(deciding(reply_id, :approved))
    expect becomes_true(5s, () => tab.texts(css(".replied")) == ["You have 1 reply to Blurry"])
    expect bo.open_tab("/").count(css(".replied")) == 0
  })
}

test "an author is told of a reply that was sent back, until they rewrite it or three days pass" {
  play(() => {
    (ann, bo) = (joined("ann"), joined("bo"))
    id = ask(ann, "Blurry")
    signed_in("admin").send(deciding(reply_to(bo, id), :sent_back, "No"))
    tab = bo.open_tab("/")
    expect tab.texts(css(".notice")) == ["A steward sent back your reply to Blurry"]
    expect ann.send(Server.inbox.mine()).sent_back.is_empty()
    tab.close()

    if each(true, false) { _ = reply_to(bo, id) } else { wait(72h) }
    expect bo.open_tab("/").count(css(".notice")) == 0
  })
}
