import server/scenarios { TestClient }
import ./account { joined }
import ./board { Filter, Search }
import ./follow_ups
import ./main { play }
import ./questions
import ./saved/question { Details, Title }
import ./scenes { ask, subject_id }

fn titles(reader: TestClient, typed: Search) -> List<Text> {
  reader.send(Server.board.list(Filter { search: typed }, "")).questions.map(it => it.title)
}

test "a search looks in each of a question's own additions" with scenarios {
  play(() => {
    ann = joined("ann")
    id = ann.send(Server.questions.ask(subject_id(ann, "Focusing"), "Wide cut", "On birch"))
    ann.send(Server.follow_ups.add(id, "It's Café brand"))
    ann.send(Server.follow_ups.add(id, "Cork too"))
    _ = ask(ann, "Smoke")
    for typed in ["cafe", "CORK", "cork bran birch wide"] {
      expect titles(ann, typed) == ["Wide cut"]
    }

    for typed in ["cork smoke", "cuton", "birchit", "brandcork"] { expect titles(ann, typed) == [] }
  })
}

// These are spaces, and letters that fold by their neighbors, to several letters or to none.
const pieces: List<Text> = [
  "a",
  "B",
  "é",
  "\u{301}",
  "и",
  "\u{306}",
  "Σ",
  "ς",
  "ß",
  "İ",
  " ",
  "\n",
  "\u{a0}",
  "\u{200b}",
]

fn spelled(picks: [u8]) -> Text { picks.map(n => pieces[n % pieces.size]).join("") }

test "a search finds what it did when it read the title and the details as one text" (
  title_picks: [u8; 4],
  detail_picks: [u8; 4],
) {
  title = Title.of(spelled(title_picks)) else return
  details = Details.of(spelled(detail_picks)) else panic("it's short")
  asked = Question { asker_id: "bo", subject_id: "", title, details, asked_at: Clock.now() }
  whole = text_search.fold("{title} {details}")
  for first in pieces {
    for second in pieces {
      typed = first + second
      was_found = typed.is_blank() or text_search.fold(typed).words().all(it => whole.contains(it))
      expect matches(State {}, "1", asked, words_of(typed)) == was_found
    }
  }
}
