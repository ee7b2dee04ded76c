import test_tabs { css }
import server/scenarios { TestClient }
import ./account { joined, signed_in }
import ./main { play }
import ./scenes { answer, ask, get_help }

with scenarios, test_tabs

// On focusing, the admin helps Ann, who helps Bo, who helps Cy. The admin then steps in on Cy's
// turn to help Ann again. Returns Bo.
fn pass_it_along() -> TestClient {
  (ann, bo, cy) = (joined("ann"), joined("bo"), joined("cy"))
  get_help(ann)
  answer(ann, bo, ask(bo, "Blurry"))
  answer(bo, cy, ask(cy, "Warped"))
  answer(signed_in("admin"), ann, ask(ann, "New lens"))
  bo
}

test "each subject's card has its counts and the end of its latest chain" {
  play(() => {
    bo = pass_it_along()
    answer(signed_in("ann"), bo, ask(bo))
    get_help(bo, "Engraving glass")
    _ = ask(bo, "Not answered")

    tab = bo.open_tab("/subjects")
    expect tab.texts(css(".tally"))[..3] == [
      "5 answers · 3 members helped",
      "1 answer · 1 member helped",
      "0 answers · 0 members helped",
    ]
    expect tab.texts(css(".subject:first-child .chain small")) == ["Admin", "ann", "You"]
  })
}
