import test_tabs { BrowserTab, css }
import server/scenarios { TestClient, wait }
import ./account { joined, signed_in }
import ./main { play }
import ./scenes { answer, ask, deciding, get_help }
import ./threads

with scenarios, test_tabs

// On focusing, the admin helps Ann, who helps Bo, who helps Cy. The admin then steps in on Cy's
// turn to help Ann again. Returns Bo.
fn pass_it_along() -> TestClient {
  (ann, bo, cy) = (joined("ann"), joined("bo"), joined("cy"))
  get_help(ann)
  answer(ann, bo, ask(bo, "Blurry"))
  answer(bo, cy, ask(cy, "Warped"))
  answer(signed_in("admin"), ann, ask(ann, "New lens"))
  bo
}

test "each subject's card has its counts and the end of its latest chain" {
  play(() => {
    bo = pass_it_along()
    answer(signed_in("ann"), bo, ask(bo))
    get_help(bo, "Engraving glass")
    _ = ask(bo, "Not answered")

    tab = bo.open_tab("/subjects")
    expect tab.texts(css(".tally"))[..3] == [
      "5 answers · 3 members helped",
      "1 answer · 1 member helped",
      "0 answers · 0 members helped",
    ]
    expect tab.texts(css(".subject:first-child .chain small")) == ["Admin", "ann", "You"]
  })
}

test "the diagram has an arrow from each helper to the member they helped" {
  play(() => {
    tab = pass_it_along().open_tab("/subjects")
    tab.click("Focusing")
    expect tab.texts(css(".stop .name")) == ["Admin", "ann", "You", "cy", "ann"]
    expect tab.texts(css(".stop .initials")) == ["A", "A", "B", "C", "A"]

    // The four arrows are drawn first, and then the five stops.
    places =
      [5, 6, 7, 8, 9].map(n => tab.attribute(css(".stop:nth-child({n})"), "transform") else "")
    expect places
      == ["116 58", "300 58", "484 58", "668 58", "300 190"].map(it => "translate({it})")
    shafts = [1, 2, 3, 4].map(n => tab.attribute(css(".arrow:nth-child({n}) .shaft"), "d") else "")
    expect shafts == [
      "M144 58 H264",
      "M328 58 H448",
      "M512 58 H632",
      "M194 58 q14 0 14 14 V176 q0 14 14 14 H264",
    ]
    expect [1, 2, 3, 4].map(n => tab.count(css(".arrow.on-turn:nth-child({n})"))) == [0, 1, 1, 0]

    tab.click(css(".lesson", text: "Warped"))
    expect tab.texts(css("h1")) == ["Warped"]
  })
}

test "a subject lists its answers newest first, and its line from the front" {
  play(() => {
    bo = pass_it_along()
    _ = ask(bo, "This one waits for Ann")
    tab = bo.open_tab("/subjects")
    tab.click("Focusing")
    expect tab.texts(css("td a")) == ["New lens", "Warped", "Blurry", "Where do I start?"]
    expect tab.texts(css("td:nth-child(2)")) == ["Admin", "You", "ann", "Admin"]
    expect tab.texts(css("td:nth-child(3)")) == ["ann", "cy", "You", "ann"]
    expect tab.texts(css(".line .who, .line small, .line .badge"))
      == ["ann", "Has a question waiting", "cy", "Next", "You"]

    tab.back()
    tab.click("Engraving glass")
    expect tab.screen().contains("The diagram begins when")
  })
}

test "a long chain is shown from its end, even where its last question was the first to be asked" {
  play(() => {
    people = ["ann", "bo", "cy", "di"].map(name => joined(name))
    oldest = ask(people[3])
    get_help(people[0])
    for i in 1..3 { answer(people[i - 1], people[i], ask(people[i])) }
    answer(people[2], people[3], oldest)
    expect people[0].open_tab("/subjects").texts(css(".chain small")) == ["You", "bo", "cy", "di"]
  })
}

test "an accepted answer that's taken down is marked in the diagram and the table" {
  play(() => {
    (ann, admin) = (joined("ann"), signed_in("admin"))
    get_help(ann)
    id = ask(ann, "Vinyl?")
    answer(admin, ann, id)
    admin.send(deciding(ann.send(Server.threads.one(id)).replies[0].id, :taken_down, "It's PVC"))

    tab = ann.open_tab("/subjects")
    tab.click("Focusing")
    expect tab.texts(css(".struck")) == ["Vinyl?"] and tab.texts(css("td .badge")) == ["Taken down"]
  })
}

// Whether each of the stop's labels is wholly inside the diagram's frame.
fn is_in_view(tab: BrowserTab, stop: Str) -> Bool {
  frame = tab.bounding_box(css(".zoomable-frame"))
  tab.bounding_boxes(css("{stop} text")).all(box => {
    frame.x <= box.x
      and box.x + box.width <= frame.x + frame.width
      and frame.y <= box.y
      and box.y + box.height <= frame.y + frame.height
  })
}

// The smallest text is a title's, which is 12 of the picture's units.
fn title_pixels(tab: BrowserTab) -> F64 {
  units = (tab.attribute(css(".diagram"), "viewBox") else "").words().list()[2].to_float()
  12.0 * tab.bounding_box(css(".diagram")).width / (units else panic("no width"))
}

test "a chain of four first appears large enough to read, and all of it can be reached" {
  set_time_limit(2m)
  play(() => {
    (ann, bo, cy) = (joined("ann"), joined("bo"), joined("cy"))
    get_help(ann)
    answer(ann, bo, ask(bo))
    answer(bo, cy, ask(cy, "Why is my cut wider on one side of the bed?"))
    tab = bo.open_tab("/subjects")
    for width in [320, 390, 700, 1_280] {
      tab.resize(width, 800)
      tab.click("Focusing")

      expect title_pixels(tab) >= 11.0
      expect is_in_view(tab, ".stop:last-child")

      var unseen = [4, 5, 6, 7].map(n => ".stop:nth-child({n})")
      for _ in 0..20 {
        unseen.retain(stop => not is_in_view(tab, stop))
        tab.press_in(css(".zoomable-frame"), "arrowleft")
        wait(1s)
      }

      expect unseen == []
      tab.back()
    }
  })
}

// Gives Focusing a chain of this many answers, and returns a tab that lists the subjects.
fn with_chain(length: Int) -> BrowserTab {
  people = [joined("ann"), joined("bo")]
  get_help(people[0])
  for i in 1..length {
    answer(people[(i - 1) % 2], people[i % 2], ask(people[i % 2]))
  }

  people[0].open_tab("/subjects")
}

test "a chain of five answers first appears large enough to read from a phone to a wide screen" {
  set_time_limit(2m)
  play(() => {
    tab = with_chain(5)
    for (width, height) in [(1_024, 768), (844, 390), (769, 1_024), (320, 800), (2_560, 1_440)] {
      tab.resize(width, height)
      tab.click("Focusing")
      expect title_pixels(tab) >= 11.0
      expect is_in_view(tab, ".stop:last-child")
      tab.back()
    }
  })
}

// The diagram can't measure its frame, so this is what notices if the page's margins change.
test "titles first appear large enough across the widths, even beside a scroll bar" {
  set_time_limit(5m)
  (length, height) = each((1, 1_440), (4, 390), (9, 800))
  play(() => {
    tab = with_chain(length)

    // A layout changes at a whole number of rem, and has the least room just past that.
    widths = [320, 2_560][..] + List.filled_by(35, i => 321 + 64 * i)
    too_small = widths.filter(width => {
      tab.resize(width, height)
      tab.click("Focusing")
      frame = tab.bounding_box(css(".zoomable-frame")).width
      beside_scroll_bar = title_pixels(tab) * (frame - 17.0) / frame
      tab.back()
      beside_scroll_bar < 11.0
    })

    expect too_small == []
  })
}
