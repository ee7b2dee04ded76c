import tasks
import test_tabs { css }
import server/saved_state { Tx, fake_tx }
import server/scenarios { checkpoint, kill, start, wait }
import ./account { joined, signed_in }
import ./board { Filter }
import ./emails { mail_to }
import ./inbox
import ./main { play }
import ./questions
import ./replies
import ./roles { Role }
import ./samples { glass_board }
import ./state { State }
import ./scenes { ask, get_help, readable, refusal, reply_to, subject_id }
import ./threads
import ./turns

with scenarios

const too_many_questions = "You can ask at most 10 questions in 24 hours. Try again later."
const too_many_replies = "You can send at most 30 replies in 24 hours. Try again later."

// Waits until this long after the time that the server's clock showed.
fn wait_until(then: Moment, later: Duration) {
  wait(Duration.from_ms((then + later).ms() - checkpoint().at))
}

test "a 31st reply is refused for 24 hours, even after a restart, and its words stay"
    with test_tabs {
  set_time_limit(2m)
  play(() => {
    (cy, id) = (joined("cy"), ask(joined("bo")))
    since = checkpoint()
    first = reply_to(cy, id)
    first_at = cy.send(Server.threads.one(id)).replies[0].written_at
    cy.send(Server.replies.take_back(first))
    for _ in 2..=30 { cy.send(Server.replies.take_back(reply_to(cy, id))) }

    tab = cy.open_tab("/questions/{id}")
    tab.type("Your reply", "Use the gauge")
    tab.click("Send reply")
    expect tab.is_visible(too_many_replies) and tab.value("Your reply") == "Use the gauge"
    expect readable(cy, id).is_empty() and mail_to("admin", since).size == 30

    kill()
    start([])
    expect refusal(cy, Server.replies.send(id, "Again")) == too_many_replies
    wait_until(first_at, 24h - 1s)
    expect refusal(cy, Server.replies.send(id, "Again")) == too_many_replies
    wait_until(first_at, 24h)
    tab.click("Send reply")
    expect readable(cy, id) == ["Use the gauge"]
  })
}

test "an 11th question is refused and offered to nobody, though the other ten were withdrawn"
    with test_tabs {
  play(() => {
    (ann, bo, cy) = (joined("ann"), joined("bo"), joined("cy"))
    get_help(ann)
    for _ in 1..=10 { bo.send(Server.questions.withdraw(ask(bo))) }
    wait(1m)

    (since, tab) = (checkpoint(), bo.open_tab("/ask"))
    tab.click(each("Focusing", "Engraving glass"))
    tab.type("Your question", "Why so blurry?")
    tab.type("Details", "On 3 mm birch")
    tab.click("Ask")
    expect tab.is_visible(too_many_questions)
    expect tab.value("Your question") == "Why so blurry?"
      and tab.value("Details") == "On 3 mm birch"
    expect bo.send(Server.board.list(Filter { shelf: :mine }, "")).questions.size == 10
    expect ann.send(Server.inbox.mine()).turn is none and mail_to("ann", since) == []
    expect refusal(bo, Server.replies.send(ask(cy, on: "Engraving glass"), "Mask it")) == ""
  })
}

test "a member at the limit can't reply even on their own turn, but can pass" {
  play(() => {
    ann = joined("ann")
    get_help(ann)
    id = ask(joined("bo"))
    for _ in 1..=30 { ann.send(Server.replies.take_back(reply_to(ann, id))) }
    expect refusal(ann, Server.replies.send(id, "Again")) == too_many_replies
    expect refusal(ann, Server.turns.pass(id)) == ""
  })
}

test "a steward can ask 11 questions and send 31 replies in an hour" {
  play(() => {
    (admin, id) = (signed_in("admin"), ask(joined("bo")))
    for _ in 1..=11 { _ = ask(admin) }
    for _ in 1..=31 { admin.send(Server.replies.take_back(reply_to(admin, id))) }
  })
}

test "of two questions sent at once when there's room for one, just one is saved" {
  play(() => {
    bo = joined("bo")
    first_at = bo.send(Server.threads.one(ask(bo))).listing.asked_at
    wait(11h)
    for _ in 1..=9 { _ = ask(bo) }
    subject = subject_id(bo, "Focusing")
    asking = [Server.questions.ask(subject, "Why?", ""), Server.questions.ask(subject, "How?", "")]
    wait_until(first_at, 24h)
    simulate(only: [], () => {
      told = tasks.map_index(2, i => refusal(bo, asking[i]))
      expect told.sorted() == ["", too_many_questions]
      expect bo.send(Server.board.list(Filter {}, "")).questions.size == 11
    })
  })
}

// ## Any run of posts
// These call the mutations with no server, so that the clock can be set to the millisecond.

type Poster = bo | cy

table Pause     | length: Duration {
  no_time       | 0ms
  an_instant    | 1ms
  half_a_day    | 12h
  nearly_a_day  | 24h - 1ms
  a_day         | 24h
  clock_back    | -12h
  clock_far_off | 1000h
  clock_mended  | -1000h
}

type Tries = u8 where it <= 32
data Burst { after: Pause, poster: Poster, role: Role, is_asking: Bool, tries: Tries }

// Posts and undoes it at once, and returns whether it was saved.
fn try_post(edit db: State, edit tx: Tx, is_asking: Bool, open_id: Str) -> Bool {
  if is_asking {
    id = questions.ask(edit db, edit tx, "glass", "Why?", "") catch _ { return false }
    questions.withdraw(edit db, edit tx, id)
  } else {
    id = replies.send(edit db, edit tx, open_id, "Like this") catch _ { return false }
    replies.take_back(edit db, edit tx, id)
  }

  true
}

test "a post is saved just when its member has room for it, whatever came before" (
  bursts: [Burst; 12],
) {
  var db = glass_board(), now = Moment.epoch() + 20_000h, first_tx = fake_tx("ann", now)
  open_id = questions.ask(edit db, edit first_tx, "glass", "Why?", "")

  var saved_as_member = Map<(Poster, Bool), List<Moment>>()
  for done, burst in bursts {
    now += burst.after.length
    var tx = fake_tx(burst.poster.name, now, burst.role.rank())
    for _ in 0..(done + 1) * 32 { _ = tx.new_id() }  // Fakes with the same time give the same ids.
    most = if burst.is_asking { 10 } else { 30 }
    edit times = saved_as_member.get_or_insert((burst.poster, burst.is_asking), [])
    for _ in 0..burst.tries {
      has_room = burst.role is not :member or times.count(at => now < at + 24h) < most
      is_saved = try_post(edit db, edit tx, burst.is_asking, open_id)
      expect is_saved == has_room
      if is_saved and burst.role is :member { times.push(now) }
    }

    // No 24 hours have too many, wherever they begin.
    for from in times { expect times.count(at => from <= at < from + 24h) <= most }
  }
}
