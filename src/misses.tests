import calls { Seen }
import test_tabs { css }
import server/scenarios { checkpoint, kill, start, wait }
import ./account { joined, signed_in }
import ./breaks
import ./emails { told }
import ./main { play }
import ./questions
import ./replies
import ./samples { glass_board, tx_at }
import ./scenes {
  ann_then_cy, ask, deciding, get_help, goes_to, offered_to, reply_to, take_break, turn_mail_off,
}
import ./turns

with scenarios

test "a second miss pauses a member's turns until they come back, with a new count" with test_tabs {
  play(() => {
    (_, bo, _) = ann_then_cy()
    (first, since) = (ask(bo), checkpoint())
    wait(24h)
    expect told(:reminder, since, first) == ["ann"]
    wait(24h)
    expect told(:call_for_help, since, first) == ["admin", "cy"] and told(:pause, since) == []

    second = ask(bo)
    expect offered_to(bo, second) == "ann"
    wait(48h)
    expect goes_to(bo) == "cy" and told(:pause, since, second) == ["ann"]
    expect since.outgoing_calls("MAIL ann@").any(it => it.body.contains("press \"I'm back\""))

    wait(24h * 100)
    (asker, tab) = (signed_in("bo"), signed_in("ann").open_tab("/"))
    expect tab.texts(css(".on-break span"))
      == ["We've paused your turns until you come back, since you missed two."]
    tab.click("I'm back")
    tab.close()
    expect goes_to(asker) == "ann"
    wait(48h)
    expect goes_to(asker) == "ann" and told(:pause, since) == ["ann"]
  })
}

test "a second miss starts a break even if the server is stopped" {
  play(() => {
    (_, bo, _) = ann_then_cy()
    _ = ask(bo)
    wait(49h)
    (second, since) = (ask(bo), checkpoint())
    wait(1h)
    kill()
    wait(70h)
    start([])
    expect goes_to(bo) == "cy"
    expect told(:pause, since) == ["ann"] and told(:reminder, since) == []
    expect told(:call_for_help, since, second) == ["admin", "cy"]
  })
}

table Between         | fourth_goes_to: Str {
  hers_is_sent_back   | "ann"
  she_passes          | "ann"
  she_takes_a_break   | "ann"
  it_is_withdrawn     | "cy"
  another_is_approved | "cy"
}

test "of three turns, the first and third are missed, and the second may clear the count" {
  between = each(Between.all)
  play(() => {
    ((ann, bo, _), admin) = (ann_then_cy(), signed_in("admin"))
    since = checkpoint()
    _ = ask(bo)
    wait(72h)
    second = ask(bo)
    match between {
      :hers_is_sent_back => admin.send(deciding(reply_to(ann, second), :sent_back, "No"))
      :she_passes => ann.send(Server.turns.pass(second))
      :she_takes_a_break => take_break(ann, 1)
      :it_is_withdrawn => bo.send(Server.questions.withdraw(second))
      :another_is_approved => admin.send(deciding(reply_to(admin, second), :approved))
    }

    wait(72h)
    expect goes_to(bo) == "ann"
    wait(72h)
    expect goes_to(bo) == between.fourth_goes_to and told(:reminder, since, second) == []
  })
}

test "misses on two subjects add up unless she replies to anything between them, mail or no mail" {
  has_replied = each(false, true)
  play(() => {
    (ann, bo, _) = ann_then_cy()
    get_help(ann, "Engraving glass")
    turn_mail_off(ann)
    (first, since) = (ask(bo), checkpoint())
    wait(49h)
    if has_replied { ann.send(Server.replies.take_back(reply_to(ann, first))) }
    expect goes_to(bo, "Engraving glass") == "ann"
    wait(49h)
    expect (ann.send(Server.breaks.mine()) == :after_misses) == not has_replied
    expect told(:pause, since) == []
  })
}

// ## Before the job has run
// These call the mutations directly, so that nothing else saves the end of a turn.

// Returns a board where Ann has missed one turn, and the question whose turn runs out at hour 96.
fn one_miss_from_a_break() -> (State, Text) {
  var db = glass_board(line: ["ann", "cy"]), id = ""
  for time in [0h, 48h] {
    var tx = tx_at(time, "bo")
    id = questions.ask(edit db, edit tx, "glass", "Why?", "")
  }

  (db, id)
}

type Move = nothing | reply | withdraw | come_back

test "the break begins the instant the turn runs out, and only coming back undoes it" {
  (move, time) = (each(Move.all), each(96h - 1ms, 96h))
  (board, id) = one_miss_from_a_break()
  var db = board, anns = tx_at(time, "ann"), bos = tx_at(time, "bo")
  match move {
    :nothing => {}
    :reply => _ = replies.send(edit db, edit anns, id, "Sorry I'm late")
    :withdraw => questions.withdraw(edit db, edit bos, id)
    :come_back => breaks.end(edit db, edit anns)
  }

  is_paused = if time < 96h { move is :nothing | :come_back } else { move is not :come_back }
  var later = tx_at(96h, "bo")
  next = questions.ask(edit db, edit later, "glass", "How?", "")
  expect db.questions.get(next)?.turn?.member_id == if is_paused { "cy" } else { "ann" }
}

test "a reply that's taken back makes a miss only if the turn hadn't yet run out" {
  time = each(96h - 1ms, 96h)
  (board, id) = one_miss_from_a_break()
  var db = board, early = tx_at(50h, "ann"), late = tx_at(time, "ann"), job = tx_at(96h, "")
  reply_id = replies.send(edit db, edit early, id, "Like this")
  replies.take_back(edit db, edit late, reply_id)
  turns.catch_up_question(edit db, edit job, id)
  expect db.first_misses.has("ann") == (time < 96h)
}
