// Breaks, as the member who takes one and everyone else see them.
import test_tabs { BrowserTab, css }
import server/scenarios { TestClient, becomes_true, wait }
import ./account { joined, signed_in }
import ./breaks
import ./main { play }
import ./scenes { ann_then_cy, ask, deciding, goes_to, reply_to, subject_id, take_break }

with scenarios, test_tabs

fn submit_days(tab: BrowserTab, days: Str) {
  tab.click("For a number of days")
  tab.type("Days, from 1 to 90", days)
  tab.click("Start my break")
}

fn open_line(reader: TestClient) -> BrowserTab {
  reader.open_tab("/subjects/{subject_id(reader, "Focusing")}")
}

const line_words = ".line .who, .line small, .line .badge"

test "every screen says who's next during a break, and only its member's says when it ends" {
  play(() => {
    (ann, bo, _) = ann_then_cy()
    tab = ann.open_tab("/account")
    submit_days(tab, "3")
    tab.click("Board")
    notice = tab.texts(css(".on-break span"))[0]
    expect notice.starts_with("You're on a break from turns until") and notice.contains("Mar 4")

    expect bo.open_tab("/ask").texts(css(".offer"))[0] == "Goes first to cy"
    for reader in [bo, signed_in("admin")] {
      expect open_line(reader).texts(css(line_words)) == ["ann", "On a break", "cy", "Next"]
      board = reader.open_tab("/")
      expect board.texts(css(".next-up small"))[0] == "cy" and not board.is_visible("I'm back")
    }
  })
}

test "open screens follow the end of a break, whether it runs out or its member comes back" {
  play(() => {
    (ann, bo, _) = ann_then_cy()
    take_break(ann, 1)
    wait(24h - 1m)
    (hers, his) = (ann.open_tab("/"), open_line(bo))
    expect his.is_visible("On a break")
    if each(true, false) { hers.click("I'm back") } else { wait(1m) }
    expect becomes_true(5s, () => his.texts(css(line_words)) == ["ann", "Next", "cy"])
    expect becomes_true(5s, () => not hers.is_visible("I'm back"))
  })
}

test "the form refuses 0, 91, 1.5 or no days, and saves 90" {
  play(() => {
    ann = joined("ann")
    tab = ann.open_tab("/account")
    for days in ["0", "91", "1.5", ""] {
      submit_days(tab, days)
      expect ann.send(Server.breaks.mine()) is none and tab.count(css("[aria-invalid=true]")) == 1
    }

    submit_days(tab, "90")
    expect tab.texts(css(".on-break span"))[0].contains("May 30")
    tab.click("Until I come back")
    tab.click("Replace my break")
    expect tab.is_visible("You're on a break from turns until you come back.")
  })
}

test "after a reload, the form saves the kind of break that it shows" {
  play(() => {
    ann = joined("ann")
    tab = ann.open_tab("/account")
    tab.click("For a number of days")
    tab.type("Days, from 1 to 90", "5")
    wait(5s)
    tab.reload()
    has_end = tab.is_checked("For a number of days")
    expect tab.is_visible("Days, from 1 to 90") == has_end
    tab.click("Start my break")
    expect (ann.send(Server.breaks.mine()) == :until_back) == not has_end
  })
}

test "a member confirms before a break passes their turns, even one that's newer than the screen" {
  play(() => {
    (ann, bo, _) = ann_then_cy()
    tab = ann.open_tab("/account")
    tab.set_network(:late_request(3s), only: "/_calls/breaks/begin")
    tab.click("Start my break")
    first = ask(bo)
    expect becomes_true(10s, () => tab.is_visible("Pass your turn and take a break?"))
    tab.set_network(:ok)
    tab.click("Cancel")
    wait(10s)
    expect ann.send(Server.breaks.mine()) is none

    signed_in("admin").send(deciding(reply_to(ann, first), :approved))
    second = ask(bo)
    tab.click("Start my break")
    tab.click("Yes, pass")
    tab.click("Board")
    tab.click("I'm back")
    for id in [first, second] {
      his = bo.open_tab("/questions/{id}")
      expect his.is_visible("ann passed") and his.is_visible("Any member may reply")
    }

    expect goes_to(bo) == "ann"
  })
}

test "someone who accepts an answer during a break isn't promised the next question" {
  play(() => {
    (ann, admin) = (joined("ann"), signed_in("admin"))
    take_break(ann)
    id = ask(ann)
    admin.send(deciding(reply_to(admin, id), :approved))
    tab = ann.open_tab("/questions/{id}")
    tab.click("Accept this answer")
    expect tab.screen().contains("questions will skip you during your break")
    tab.click("Accept")
    expect open_line(ann).texts(css(line_words)) == ["You", "On a break"]
  })
}
