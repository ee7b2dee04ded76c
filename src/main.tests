// Scenes run the real main on a simulated network, disk and clock.
import test_tabs { BrowserTab, open_tab }
import server/scenarios { checkpoint }
import ./account { join_by_form, joined, sign_in_by_form }  // `joined` is for stet eval.
import ./emails { mail_to }

// Starts the server and runs a scene.
pub fn play(scene: fn()) {
  settings: [Str] = [
    "ADMIN_EMAIL=admin@example.com",
    "ADMIN_PASSWORD=a-password",
    "SMTP={scenarios.mail_relay_address("smtp")}",
    "MAIL_FROM=app@example.com",
    "SITE_URL=https://app.example",
  ]

  scenarios.run(main, settings: settings, scene)
}

fn ask_by_form(tab: BrowserTab, title: Str) {
  tab.click("Ask a question")
  tab.click("Focusing")
  tab.type("Your question", title)
  tab.click("Ask")
}

fn sign_out(tab: BrowserTab) {
  tab.click("Account menu")
  tab.click("Sign out")
}

test "the steps in README.md end with Ann being offered the next question"
    with scenarios, test_tabs {
  play(() => {
    (tab, blurry) = (open_tab("/"), "Why is my cut blurry?")
    join_by_form(tab, "Ann")
    ask_by_form(tab, blurry)
    expect tab.is_visible("Nobody in line was free")
    sign_out(tab)

    sign_in_by_form(tab, "admin", "a-password")
    tab.click(blurry)
    tab.type("Your reply", "Use the focus gauge.")
    tab.click("Send reply")
    tab.click("Approve")
    sign_out(tab)

    sign_in_by_form(tab, "ann", "a-password")
    tab.click(blurry)
    tab.click("Accept this answer")
    tab.click("Accept")
    sign_out(tab)

    join_by_form(tab, "Bo")
    since = checkpoint()
    ask_by_form(tab, "How high should the lens be?")
    expect tab.is_visible("Offered to Ann") and mail_to("ann", since) == [:your_turn]
    sign_out(tab)

    sign_in_by_form(tab, "ann", "a-password")
    expect tab.is_visible("Your turn to answer") and tab.is_visible("Read and reply")
  })
}
