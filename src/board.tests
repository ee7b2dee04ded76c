import server/scenarios { TestClient }
import ./account { joined }
import ./main { play }
import ./scenes { ask, subject_id }
import ./questions

with scenarios

fn titles(reader: TestClient, filter: Filter) -> List<Text> {
  reader.send(Server.board.list(filter, "")).questions.map(listed => listed.title)
}

test "a search needs every word, in the title or the details, in any order or case" {
  play(() => {
    ann = joined("ann")
    _ = ann.send(Server.questions.ask(subject_id(ann, "Focusing"), "Wide cut", "On 3 mm birch"))
    _ = ask(ann, "Birch smells")
    expect titles(ann, Filter { search: "birch" }) == ["Birch smells", "Wide cut"]
    expect titles(ann, Filter { search: " BIRCH wide" }) == ["Wide cut"]
    expect titles(ann, Filter { search: "oak" }).is_empty()
  })
}

test "a withdrawn question is listed only among its asker's own" {
  play(() => {
    (ann, bo) = (joined("ann"), joined("bo"))
    ann.send(Server.questions.withdraw(ask(ann, "Never mind")))
    for shelf in Shelf.all { expect titles(bo, Filter { shelf }).is_empty() }
    expect titles(ann, Filter { shelf: :mine }) == ["Never mind"]
  })
}

test "the second page starts where the first one ends" {
  play(() => {
    ann = joined("ann")
    for number in 1..=27 { _ = ask(ann, "{number}") }
    first = ann.send(Server.board.list(Filter {}, ""))
    expect first.questions.size == 25 and first.questions[24].title == "3"
    second = ann.send(Server.board.list(Filter {}, first.next else ""))
    expect second.questions.map(listed => listed.title) == ["2", "1"] and second.next is none
  })
}
