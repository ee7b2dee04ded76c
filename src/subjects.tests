import test_tabs { BrowserTab, css }
import server/scenarios { anonymous, kill, start }
import ./account { joined, signed_in }
import ./main { play }
import ./questions
import ./scenes { Cast, answer, ask, full_cast, get_help, goes_to, refusal, subject_id }

test "a new board has subjects, and a restart doesn't add them again" with scenarios, test_tabs {
  play(() => {
    ann = joined("ann")
    kill()
    start([])
    names = ann.open_tab("/subjects").texts(css(".subject h2"))
    expect names.size == 6 and names[0] == "Focusing" and names[1] == "Engraving glass"
    expect anonymous().send(Server.subjects.list()) fails e and e.kind is :signed_out
  })
}

test "a steward adds a subject, but not one whose name is taken" with scenarios, test_tabs {
  play(() => {
    tab = signed_in("admin").open_tab("/subjects")
    tab.click("Add a subject")
    tab.type("Name", "FOCUSING ")
    tab.click("Add")
    expect tab.is_visible("There's already a subject with that name.")
    tab.type("Name", "Leather")
    tab.click("Add")

    ann = joined("ann")
    other = ann.open_tab("/subjects")
    expect other.texts(css(".subject h2")).last() == "Leather"
      and not other.is_visible("Add a subject")
    expect ann.send(Server.subjects.add("Cork", "")) fails e and e.kind is :forbidden
  })
}

test "a retired subject takes no new questions, and its open ones can still be answered"
    with scenarios, test_tabs {
  play(() => {
    (ann, admin) = (joined("ann"), signed_in("admin"))
    (id, question_id) = (subject_id(ann, "Focusing"), ask(ann))
    tab = admin.open_tab("/subjects/{id}")
    flip_retired(tab)
    tab.close()

    expect not ann.open_tab("/ask").is_visible("Focusing")
    expect refusal(ann, Server.questions.ask(id, "Why?", "")).contains("has been retired")
    answer(admin, ann, question_id)
  })
}

fn flip_retired(tab: BrowserTab) {
  tab.click("Edit")
  tab.click("Retired, and taking no new questions")
  tab.click("Save")
}

test "a subject keeps its questions and its line when it's renamed, retired and brought back"
    with scenarios, test_tabs {
  play(() => {
    Cast { sam, ann, bo, .. } = full_cast()
    get_help(ann)
    id = subject_id(sam, "Focusing")
    tab = sam.open_tab("/subjects/{id}")
    tab.click("Edit")
    tab.type("Name", "cutting PLYWOOD")
    tab.click("Save")
    expect tab.is_visible("There's already a subject with that name.")
    tab.type("Name", "Lens height")
    tab.click("Save")

    listing = bo.open_tab("/")
    listing.type("Subject", "Lens height")
    expect listing.texts(css(".questions a")) == ["Where do I start?"]
    expect listing.texts(css(".summary small"))[0].starts_with("Lens height · Ann")

    flip_retired(tab)
    expect refusal(bo, Server.questions.ask(id, "Why?", ""))
      == "That subject has been retired. Choose another."
    flip_retired(tab)
    expect goes_to(bo, "Lens height") == "Ann"
  })
}
