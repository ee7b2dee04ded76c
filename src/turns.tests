import tasks
import test_tabs
import server/scenarios { kill, move_clock, start, wait }
import ./account { joined, signed_in }
import ./board { Filter }
import ./inbox
import ./main { play }
import ./people { invited }
import ./questions
import ./replies
import ./samples { asked_by, glass_board, time_zero, tx_at }
import ./saved/turn { Turn }
import ./scenes { ask, deciding, get_help, goes_to, offered_to, refusal, reply_to, subject_id }
import ./threads

with scenarios

test "questions go down the line from the most recently helped, and then to everyone" {
  play(() => {
    (ann, bo, cy, di) = (joined("ann"), joined("bo"), joined("cy"), joined("di"))
    for member in [copy ann, bo, cy, ann] { get_help(member) }
    expect goes_to(di, "Engraving glass") == "everyone"
    expect [goes_to(di), goes_to(di), goes_to(di), goes_to(di)] == ["ann", "cy", "bo", "everyone"]
  })
}

test "the line goes by when answers were accepted, and not by when they were asked for" {
  play(() => {
    (ann, bo, admin) = (joined("ann"), joined("bo"), signed_in("admin"))
    slow_answer = reply_to(admin, ask(ann))
    admin.send(deciding(slow_answer, :approved))
    get_help(bo)
    ann.send(Server.questions.accept(slow_answer))
    expect goes_to(joined("cy")) == "ann"
  })
}

test "a question skips its own asker, and anyone with a question waiting on another subject" {
  play(() => {
    (ann, bo, cy) = (joined("ann"), joined("bo"), joined("cy"))
    for member in [ann, copy bo, copy cy] { get_help(member) }
    get_help(bo, "Engraving glass")
    expect goes_to(cy, "Engraving glass") == "bo"
    expect [goes_to(cy), goes_to(cy)] == ["ann", "everyone"]
  })
}

test "a question waits for its member until a reply of theirs is approved" {
  play(() => {
    (ann, bo, cy, admin) = (joined("ann"), joined("bo"), joined("cy"), signed_in("admin"))
    get_help(ann)
    id = ask(bo)
    admin.send(deciding(reply_to(admin, id), :approved))
    admin.send(deciding(reply_to(ann, id), :sent_back, "No"))
    second_try = reply_to(ann, id)
    expect goes_to(cy) == "everyone"
    admin.send(deciding(second_try, :approved))
    expect goes_to(cy) == "ann"
    expect refusal(cy, Server.replies.send(id, "Me too")).contains("someone else's turn")
  })
}

test "withdrawing a question frees the member it was waiting for" {
  play(() => {
    (ann, bo) = (joined("ann"), joined("bo"))
    get_help(ann)
    bo.send(Server.questions.withdraw(ask(bo)))
    expect goes_to(bo) == "ann"
  })
}

test "only its member passes a turn, which opens the question and keeps their place" {
  play(() => {
    (ann, bo, cy) = (joined("ann"), joined("bo"), joined("cy"))
    get_help(ann)
    id = ask(bo)
    for other in [copy bo, copy cy, signed_in("admin")] {
      expect refusal(other, Server.turns.pass(id)) == "It isn't your turn on this question."
    }

    expect refusal(cy, Server.replies.send(id, "Me!")).contains("someone else's turn")
    ann.send(Server.turns.pass(id))
    expect refusal(ann, Server.turns.pass(id)).contains("already open to everyone")
    expect refusal(cy, Server.replies.send(id, "Me!")) == ""
    expect goes_to(bo) == "ann"
  })
}

test "a turn ends after two days, even if the server is down at the time" {
  play(() => {
    (ann, bo, cy) = (joined("ann"), joined("bo"), joined("cy"))
    get_help(ann)
    id = ask(bo)
    wait(48h - 10s)
    expect refusal(cy, Server.replies.send(id, "Me!")).contains("someone else's turn")
    expect goes_to(bo) == "everyone"

    is_down = each(false, true)
    if is_down { kill() }
    wait(10s)
    if is_down { start([]) }
    expect refusal(cy, Server.replies.send(id, "Me!")) == ""
    expect refusal(ann, Server.replies.send(id, "Sorry I'm late")) == ""
    expect goes_to(bo) == "ann"
    wait(1m)
    expect bo.send(Server.threads.one(id)).turn?.ending == :timed_out
  })
}

test "a question that has opened to everyone stays open if the clock is set back" {
  play(() => {
    (ann, bo, cy) = (joined("ann"), joined("bo"), joined("cy"))
    get_help(ann)
    id = ask(bo)
    wait(48h + 1m)
    move_clock(-1h)
    expect ann.send(Server.inbox.mine()).turn is none
    expect refusal(cy, Server.replies.send(id, "Me!")) == ""
  })
}

test "a turn that ran out doesn't come back beside the next one if the clock is set back" {
  var db = glass_board(line: ["ann"])

  // The second question comes before the job has saved the first one's ending.
  for time in [0h, 48h] {
    var tx = tx_at(time, "bo")
    _ = questions.ask(edit db, edit tx, "glass", "Why?", "")
  }

  waiting = db.questions.all().values().map(it => it.awaited_by_clock(time_zero + 47h))
  expect waiting == [none, "ann"]
}

test "of four questions asked at once, each member in line gets just one" {
  play(() => {
    for name in ["ann", "bo"] { get_help(joined(name)) }
    askers = ["cy", "di", "ed", "flo"].map(name => joined(name))
    simulate(only: [], () => {
      offers = tasks.map_index(askers.size, i => goes_to(askers[i]))
      expect offers.sorted() == ["ann", "bo", "everyone", "everyone"]
    })
  })
}

test "a disabled member's turn ends, and they're skipped until they're enabled" {
  play(() => {
    ((ann, ann_id), bo, admin) = (invited("ann"), joined("bo"), signed_in("admin"))
    get_help(ann)
    id = ask(bo)
    admin.send(Server.people.set_disabled(ann_id, true))
    expect refusal(joined("cy"), Server.replies.send(id, "Me!")) == ""
    expect goes_to(bo) == "everyone"
    admin.send(Server.people.set_disabled(ann_id, false))
    expect goes_to(bo) == "ann"
  })
}

test "disabling a member opens each question that's held for them, answered or not, for good"
    with test_tabs {
  play(() => {
    ((ann, ann_id), admin) = (invited("ann"), signed_in("admin"))
    (bo, cy, dee) = (joined("bo"), joined("cy"), joined("dee"))
    get_help(ann)
    answered = ask(bo)
    reply_id = reply_to(ann, answered)
    admin.send(deciding(reply_id, :approved))
    waiting = ask(cy)
    expect offered_to(cy, waiting) == "ann"
    wait(1h)

    admin.send(Server.people.set_disabled(ann_id, true))
    if each(false, true) { admin.send(Server.people.set_disabled(ann_id, false)) }
    for id in [answered, waiting] {
      expect refusal(dee, Server.replies.send(id, "Me!")) == ""
      tab = dee.open_tab("/questions/{id}")
      expect tab.is_visible("They had left the board") and tab.is_visible("Any member may reply")
    }

    expect refusal(bo, Server.questions.accept(reply_id)) == ""
  })
}

test "a turn runs on when its reply is taken down, until its member is disabled" {
  play(() => {
    ((ann, ann_id), cy, admin) = (invited("ann"), joined("cy"), signed_in("admin"))
    get_help(ann)
    id = ask(joined("bo"))
    reply_id = reply_to(ann, id)
    admin.send(deciding(reply_id, :approved))
    admin.send(deciding(reply_id, :taken_down, "It catches fire"))
    expect refusal(cy, Server.replies.send(id, "Me!")).contains("someone else's turn")
    hers = ann.send(Server.threads.one(id))
    expect hers.reply_refusal is none and hers.may_pass

    wait(47h)
    admin.send(Server.people.set_disabled(ann_id, true))
    expect refusal(cy, Server.replies.send(id, "Me!")) == ""
  })
}

test "disabling a member saves why each of their turns ended, and leaves the others alone" {
  var db = State {}
  (now, running) = (time_zero + 48h, Turn { member_id: "ann", ends_at: time_zero + 49h })
  asked = asked_by("bo")
  cases: List<(Question, Ending?)> = [
    (Question { ..asked, turn: running }, :member_left),
    (Question { ..asked, turn: Turn { ..running, has_answered: true } }, :member_left),
    (Question { ..asked, turn: Turn { ..running, has_answered: true, ends_at: now } }, :timed_out),
    (Question { ..asked, turn: Turn { ..running, ending: :passed } }, :passed),
    (Question { ..asked, turn: Turn { ..running, member_id: "cy" } }, none),
    (Question { ..asked, turn: running, status: :withdrawn }, none),
  ]
  for i, (question, _) in cases { db.questions.insert("{i}", question) }
  var tx = tx_at(48h, "sam")
  release(edit db, edit tx, "ann", :member_left)
  expect db.questions.all().values().map(it => it.turn?.ending) == cases.map(it => it.1)
}

test "a question that's asked as its member is disabled isn't left held for them" {
  play(() => {
    ((ann, ann_id), bo, admin) = (invited("ann"), joined("bo"), signed_in("admin"))
    get_help(ann)
    calls = [
      bo.new_call(Server.questions.ask(subject_id(bo, "Focusing"), "Why?", "")),
      admin.new_call(Server.people.set_disabled(ann_id, true)),
    ]
    simulate(only: [], () => {
      expect tasks.map_index(2, i => calls[i].send().status() < 300) == [true, true]
      expect bo.send(Server.board.list(Filter {}, "")).questions[0].stage is :open
    })
  })
}

test "an accepted answer and the place in line are saved together, even through a crash" {
  play(() => {
    (ann, bo, admin) = (joined("ann"), joined("bo"), signed_in("admin"))
    id = ask(ann)
    reply_id = reply_to(bo, id)
    admin.send(deciding(reply_id, :approved))
    _ = simulate(() => ann.post_call(Server.questions.accept(reply_id)))
    is_accepted = bo.send(Server.threads.one(id)).replies[0].is_accepted
    expect goes_to(bo) == if is_accepted { "ann" } else { "everyone" }
  })
}
