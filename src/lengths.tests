// How long each text may be. The limits count characters, and an emoji is four bytes.
import test_tabs { BrowserTab, css }
import server/scenarios
import ./main { play }
import ./scenes { Cast, ask, full_cast }

with scenarios, test_tabs

fn smiles(count: Size) -> Text { "😀".repeat(count) }

// Sends one character too many, which has to be refused with the message, and then the most.
fn send_longest(tab: BrowserTab, field: Str, most: Size, button: Str, message: Str) {
  tab.type(field, "")
  tab.paste(field, smiles(most + 1))
  tab.click(button)
  expect tab.is_visible(message)
  tab.type(field, "")
  tab.paste(field, smiles(most))
  tab.click(button)
}

test "a title has up to 140 characters" {
  play(() => {
    tab = full_cast().ann.open_tab("/ask")
    tab.click("Focusing")
    send_longest(tab, "Your question", 140, "Ask", "Ask in up to 140 characters.")
    expect tab.texts(css("h1")) == [smiles(140)]
  })
}

test "details have up to 4,000 characters, and an addition has up to 2,000" {
  play(() => {
    tab = full_cast().ann.open_tab("/ask")
    tab.click("Focusing")
    tab.type("Your question", "Why?")
    send_longest(tab, "Details", 4_000, "Ask", "Keep this to 4,000 characters.")
    tab.click("Add details")
    send_longest(tab, "What would you like to add?", 2_000, "Add", "Write up to 2,000 characters.")
    expect tab.texts(css(".words")) == [smiles(4_000), smiles(2_000)]
  })
}

test "a reply has up to 4,000 characters, and a steward's note has up to 1,000" {
  play(() => {
    Cast { sam, ann, bo, .. } = full_cast()
    address = "/questions/{ask(ann)}"
    (helper, too_long) = (bo.open_tab(address), "Write a reply of up to 4,000 characters.")
    send_longest(helper, "Your reply", 4_000, "Send reply", too_long)
    office = sam.open_tab(address)
    send_longest(office, "Safety note", 1_000, "Approve", "Keep the note to 1,000 characters.")
    expect ann.open_tab(address).texts(css(".reply p")) == [smiles(4_000), smiles(1_000)]
  })
}
