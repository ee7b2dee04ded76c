import test_tabs { css }
import server/scenarios { wait }
import ./account { joined, signed_in }
import ./main { play }
import ./scenes { ask, deciding, found, get_help, reply_to }
import ./questions

with scenarios

test "a withdrawn question is listed only among its asker's own" {
  play(() => {
    (ann, bo) = (joined("ann"), joined("bo"))
    ann.send(Server.questions.withdraw(ask(ann, "Never mind")))
    for shelf in Shelf.all { expect found(bo, shelf: shelf).is_empty() }
    expect found(ann, shelf: :mine) == ["Never mind"]
  })
}

test "the second page starts where the first one ends" with test_tabs {
  play(() => {
    (ann, admin) = (joined("ann"), signed_in("admin"))
    for number in 1..=27 { _ = ask(admin, "{number}") }
    first = ann.send(Server.board.list(Filter {}, ""))
    expect first.questions.size == 25 and first.questions[24].title == "3"
    second = ann.send(Server.board.list(Filter {}, first.next else ""))
    expect second.questions.map(listed => listed.title) == ["2", "1"] and second.next is none

    tab = ann.open_tab("/")
    tab.click("Older questions")
    expect tab.texts(css(".questions a")) == ["2", "1"]
    tab.type("Search", "7")  // A new search starts again from the newest.
    expect tab.texts(css(".questions a")) == ["27", "17", "7"]
  })
}

// ## Through the page

test "the board shows where each question stands, and who is next in line" with test_tabs {
  play(() => {
    (ann, bo, cy, admin) = (joined("ann"), joined("bo"), joined("cy"), signed_in("admin"))
    get_help(cy)
    get_help(ann)
    _ = reply_to(ann, ask(bo, "Blurry"))
    chips = ask(cy, "Chips", "Engraving glass")
    admin.send(deciding(reply_to(bo, chips), :sent_back, "No"))
    wait(7h)

    tab = cy.open_tab("/")
    expect tab.texts(css(".stage"))
      == ["Open to everyone", "ann's turn", "Answered by Admin", "Answered by Admin"]
    expect tab.texts(css(".progress"))
      == ["No replies", "1 being checked · 41 hours left", "1 reply", "1 reply"]
    expect tab.texts(css(".next-up small"))[..2] == ["You", "Anyone"]

    rows = css(".questions a")
    tab.click("Open")
    expect tab.texts(rows) == ["Chips"]
    tab.click("Answered")
    expect tab.texts(rows) == ["Where do I start?", "Where do I start?"]
    tab.click("Mine")
    expect tab.texts(rows) == ["Chips", "Where do I start?"]
    tab.type("Subject", "Engraving glass")
    expect tab.texts(rows) == ["Chips"]
    tab.type("Search", "oak")
    expect tab.is_visible("No questions match.")
  })
}

test "the form says who a question will go to, and keeps what was typed if it's refused"
    with test_tabs {
  play(() => {
    (ann, bo) = (joined("ann"), joined("bo"))
    get_help(ann)
    get_help(bo)
    tab = bo.open_tab("/")
    tab.click("Ask a question")
    expect tab.texts(css(".offer"))[..2] == ["Goes first to ann", "Opens to everyone"]

    tab.click("Focusing")
    tab.type("Your question", " ")
    tab.type("Details", "On 3 mm birch")
    tab.click("Ask")
    expect tab.is_visible("Ask in up to 140 characters.")
    tab.type("Your question", "Wide cut")
    tab.click("Ask")
    expect found(ann, "birch") == ["Wide cut"]
  })
}
