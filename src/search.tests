import test_tabs { BrowserTab, css }
import server/saved_state
import server/scenarios { TestClient, becomes_true, kill, move_clock, start }
import ./account { joined, signed_in }
import ./follow_ups
import ./main { play }
import ./people { invited }
import ./questions
import ./saved/question { Details, Title }
import ./saved/reply { Note, ReplyText, Verdict }
import ./scenes { ask, deciding, found, reply_to, subject_id }

// Returns the reply's id.
fn approved_reply(author: TestClient, question_id: Str, text: ReplyText, note: Note = "") -> Text {
  id = reply_to(author, question_id, text)
  signed_in("admin").send(deciding(id, :approved, note))
  id
}

test "a search needs every word, in the title or the details, in any order or case" with scenarios {
  play(() => {
    ann = joined("ann")
    _ = ann.send(Server.questions.ask(subject_id(ann, "Focusing"), "Wide cut", "On 3 mm birch"))
    _ = ask(ann, "Birch smells")
    expect found(ann, "birch") == ["Birch smells", "Wide cut"]
    expect found(ann, " BIRCH wide") == ["Wide cut"]
    expect found(ann, "oak").is_empty()
  })
}

test "a search that would keep the server busy for seconds is refused" with scenarios {
  play(() => {
    ann = joined("ann")
    _ = ask(ann)
    search = "s ".repeat(30_000)
    body = `{"filter":{"shelf":"latest","subject_id":"","search":"` + search + `"},"cursor":""}`
    expect ann.post("/_calls/board/list", body).contains("Search for up to 200 characters.")
  })
}

test "a search looks in each of a question's own additions" with scenarios {
  play(() => {
    ann = joined("ann")
    id = ann.send(Server.questions.ask(subject_id(ann, "Focusing"), "Wide cut", "On birch"))
    ann.send(Server.follow_ups.add(id, "It's Café brand"))
    ann.send(Server.follow_ups.add(id, "Cork too"))
    _ = ask(ann, "Smoke")
    for typed in ["cafe", "CORK", "cork bran birch wide"] {
      expect found(ann, typed) == ["Wide cut"]
    }

    for typed in ["cork smoke", "cuton", "birchit", "brandcork"] { expect found(ann, typed) == [] }
  })
}

test "the oldest reply is the first that was sent, whatever the clock or the steward does"
    with scenarios {
  play(() => {
    (ann, bo, cy) = (joined("ann"), joined("bo"), joined("cy"))
    id = ask(ann, "Smoke")
    first = reply_to(bo, id, "Use tape")
    move_clock(-1h)
    _ = approved_reply(cy, id, "Use tape or soap")
    expect found(ann, "tape") == ["Smoke, by cy"]
    signed_in("admin").send(deciding(first, :approved))
    for typed in ["tape", "soap tape", "tape soap"] { expect found(ann, typed) == ["Smoke, by bo"] }
    for typed in ["smokeuse", "tapeuse"] { expect found(ann, typed) == [] }
  })
}

test "a reply that isn't approved is only searched for its author and the other stewards"
    with scenarios {
  play(() => {
    ((asker, _), bo, cy) = (invited("sam", :steward), joined("bo"), joined("cy"))
    (admin, id) = (signed_in("admin"), ask(asker, "Smoke"))
    hidden = reply_to(bo, id, "Tape the switch down")
    if each(none, some(Verdict.sent_back), some(Verdict.taken_down)) is some(verdict) {
      if verdict is :taken_down { admin.send(deciding(hidden, :approved)) }
      admin.send(deciding(hidden, verdict, "Unsafe"))
    }

    _ = approved_reply(cy, id, "Tape the edges")
    for outsider in [asker, cy] {
      for typed in ["switch", "edges switch", "unsafe"] { expect found(outsider, typed) == [] }
      expect found(outsider, "tape") == ["Smoke, by cy"]
    }

    for insider in [bo, admin] {
      for typed in ["switch", "tape"] { expect found(insider, typed) == ["Smoke, by bo"] }
      expect found(insider, "unsafe") == []
    }
  })
}

// These are spaces, and letters that fold by their neighbors, to several letters or to none.
const pieces: List<Text> = [
  "a",
  "B",
  "é",
  "\u{301}",
  "и",
  "\u{306}",
  "Σ",
  "ς",
  "ß",
  "İ",
  " ",
  "\n",
  "\u{a0}",
  "\u{200b}",
]

fn spelled(picks: [u8]) -> Text { picks.map(n => pieces[n % pieces.size]).join("") }

test "in any alphabet, a title and its details match as they would with a space between them" (
  title_picks: [u8; 4],
  detail_picks: [u8; 4],
) {
  title = Title.of(spelled(title_picks)) else return
  details = Details.of(spelled(detail_picks)) else panic("it's short")
  asked = Question { asker_id: "bo", subject_id: "", title, details, asked_at: Clock.now() }
  reader = access.writer(saved_state.fake_tx("ann", Clock.now(), 0))
  whole = text_search.fold("{title} {details}")
  for first in pieces {
    for second in pieces {
      typed = first + second
      is_match = typed.is_blank() or text_search.fold(typed).words().all(it => whole.contains(it))
      expect (find(State {}, reader, "1", asked, words_of(typed)) is not none) == is_match
    }
  }
}

// ## Through the page

const chip = "Why does my glass chip?"
const mask = "Can I mask with newspaper?"

data Workshop { ann: TestClient, bo: TestClient, dee: TestClient, mask_id: Text }

fn workshop() -> Workshop {
  (ann, bo, cy, dee) = (joined("Ann"), joined("Bo"), joined("Cy"), joined("Dee"))
  chip_id =
    bo.send(Server.questions.ask(subject_id(bo, "Engraving glass"), chip, "It's a wine bottle."))
  best = approved_reply(ann, chip_id, "Lay wet newspaper on the glass.", "Watch for flames.")
  _ = approved_reply(cy, chip_id, "Dish soap works too, or damp newspaper.")
  bo.send(Server.questions.accept(best))
  mask_id = ask(cy, mask, "Cutting plywood")
  dee.send(Server.follow_ups.add(ask(dee, "Blurry lines"), "It's cork, 3 mm."))
  Workshop { ann, bo, dee, mask_id }
}

// Returns each row's title, followed by where it was found if it says so.
fn rows(tab: BrowserTab) -> List<Text> { tab.texts(css(".questions a, .questions .found")) }

fn searching(tab: BrowserTab, typed: Str) -> List<Text> {
  tab.type("Search", typed)
  rows(tab)
}

test "the search box takes 200 characters, and no more" with scenarios, test_tabs {
  play(() => {
    tab = joined("ann").open_tab("/")
    tab.paste("Search", "é".repeat(201))
    expect tab.value("Search") == "é".repeat(200) and tab.is_visible("No questions match.")
  })
}

test "a question is listed once, and says whose reply it was found in" with scenarios, test_tabs {
  play(() => {
    shop = workshop()
    tab = shop.dee.open_tab("/")
    for typed in ["newspaper", "NEWSPÁP"] {
      expect searching(tab, typed) == [mask, chip, "Found in a reply by Ann"]
    }

    expect searching(shop.ann.open_tab("/"), "newspaper") == [mask, chip, "Found in a reply by you"]
  })
}

test "words may be in different places, and the oldest reply that's needed is named"
    with scenarios, test_tabs {
  play(() => {
    tab = workshop().dee.open_tab("/")
    for typed in ["soap", "bottle soap", "glass soap"] {
      expect searching(tab, typed) == [chip, "Found in a reply by Cy"]
    }

    expect searching(tab, "soap wet") == [chip, "Found in a reply by Ann"]
    expect searching(tab, "soap cork") == []
  })
}

test "a row says nothing of replies if the question itself matches" with scenarios, test_tabs {
  play(() => {
    tab = workshop().dee.open_tab("/")
    expect searching(tab, "cork") == ["Blurry lines"]
    expect searching(tab, "glass") == [chip]
    expect searching(tab, "") == ["Blurry lines", mask, chip]
  })
}

test "notes and names aren't searched, and a word can't span two replies"
    with scenarios, test_tabs {
  play(() => {
    tab = workshop().dee.open_tab("/")
    for typed in ["flames", "Ann", "plywood", "glass.dish"] {
      expect searching(tab, typed) == [] and tab.is_visible("No questions match.")
    }
  })
}

test "the tabs and the subject narrow a search of the replies" with scenarios, test_tabs {
  play(() => {
    shop = workshop()
    tab = shop.dee.open_tab("/")
    tab.type("Search", "newspaper")
    tab.click("Answered")
    expect rows(tab) == [chip, "Found in a reply by Ann"]
    tab.click("Open")
    expect rows(tab) == [mask]
    tab.click("Latest")
    tab.type("Subject", "Focusing")
    expect rows(tab) == []

    own = shop.bo.open_tab("/")
    own.click("Mine")
    expect searching(own, "newspaper") == [chip, "Found in a reply by Ann"]
  })
}

test "a search on screen follows a reply that's approved, outlasts a restart, and is taken down"
    with scenarios, test_tabs {
  play(() => {
    shop = workshop()
    tab = shop.dee.open_tab("/")
    expect searching(tab, "magnets") == []
    reply_id = approved_reply(shop.ann, shop.mask_id, "Hold it down with magnets.")
    expect becomes_true(5s, () => rows(tab) == [mask, "Found in a reply by Ann"])

    kill()
    start([])
    tab.reload()
    expect searching(tab, "magnets") == [mask, "Found in a reply by Ann"]
    signed_in("admin").send(deciding(reply_id, :taken_down, "They deflect the head"))
    expect becomes_true(5s, () => tab.is_visible("No questions match."))
  })
}

test "questions that are found by their replies come in pages of 25" with scenarios, test_tabs {
  set_time_limit(2m)
  play(() => {
    shop = workshop()
    (asker, _) = invited("sam", :steward)  // A member could only ask ten.
    for number in 1..=30 {
      id = ask(asker, "{number}")
      for author in [shop.bo, shop.dee] { _ = approved_reply(author, id, "Allow for the kerf.") }
    }

    tab = shop.dee.open_tab("/")
    expected = List.filled_by(30, i => ["{30 - i}", "Found in a reply by Bo"])
    expect searching(tab, "kerf") == expected[..25].flat_map(row => row)
    tab.click("Older questions")
    expect rows(tab) == expected[25..].flat_map(row => row)
      and not tab.is_visible("Older questions")
  })
}
