import tasks
import server/scenarios { kill, move_clock, start, wait }
import ./account { joined, signed_in }
import ./board { Filter }
import ./main { play }
import ./people { invited }
import ./questions
import ./samples { glass_board, time_zero, tx_at }
import ./scenes {
  ann_then_cy, ask, deciding, get_help, goes_to, offered_to, readable, reply_to, subject_id,
  take_break,
}
import ./threads

with scenarios

test "a member on a break is skipped until it ends, even through a restart" {
  play(() => {
    (ann, bo, _) = ann_then_cy()
    take_break(ann, 3)
    kill()
    start([])
    wait(72h - 10s)
    id = ask(bo)
    expect offered_to(bo, id) == "cy"
    bo.send(Server.questions.withdraw(id))
    wait(10s)
    expect goes_to(bo) == "ann" and ann.send(Server.breaks.mine()) is none
  })
}

test "a break ends to the millisecond, and doesn't come back during a turn" {
  var db = glass_board(line: ["ann", "cy", "di"]), anns = tx_at(0h, "ann")
  _ = begin(edit db, edit anns, 3, false)

  // No job runs here, as if it were late.
  for (time, expected) in [(72h - 1ms, "cy"), (72h, "ann")] {
    var tx = tx_at(time, "bo")
    id = questions.ask(edit db, edit tx, "glass", "Why?", "")
    expect db.questions.get(id)?.turn?.member_id == expected
  }

  expect not is_on_one(db, "ann", time_zero + 71h)
}

test "a break that has ended stays ended if the clock is set back" {
  play(() => {
    (ann, bo, _) = ann_then_cy()
    take_break(ann, 1)
    wait(24h + 1m)
    move_clock(-1h)
    expect goes_to(bo) == "ann"
  })
}

test "the server refuses a break of 0, 91 or 1.5 days, and saves one of 90" {
  play(() => {
    ann = joined("ann")
    take_break(ann)
    days = each("0", "91", "1.5", "-1", "90")
    var call = ann.new_call(Server.breaks.begin(77, true))
    call.body = call.body.replace(":77", ":{days}")
    expect (call.send().status() == 200) == (days == "90")
    expect (ann.send(Server.breaks.mine()) == :until_back) == (days != "90")
  })
}

test "a new break replaces the old one, whether it's longer or shorter" {
  play(() => {
    (ann, bo, _) = ann_then_cy()
    (first, second): (Days?, Days?) = each((some(1), none), (none, some(1)), (some(90), some(1)))
    take_break(ann, first)
    take_break(ann, second)
    wait(25h)
    expect goes_to(bo) == if second is none { "cy" } else { "ann" }
  })
}

test "starting a break passes each running turn once that's confirmed, and none comes back" {
  play(() => {
    (ann, bo, _) = ann_then_cy()
    first = ask(bo)
    signed_in("admin").send(deciding(reply_to(ann, first), :approved))
    expect ann.send(Server.breaks.begin(none, false)) == :needs_confirming
    second = ask(bo)
    expect offered_to(bo, second) == "ann"

    take_break(ann)
    ann.send(Server.breaks.end())
    for id in [copy first, second] {
      thread = bo.send(Server.threads.one(id))
      expect thread.listing.stage is :open and thread.turn?.ending == :passed
    }

    expect readable(bo, first) == ["Like this"] and goes_to(bo) == "ann"
  })
}

test "asking, replying, checking, accepting and being disabled don't end a break" {
  play(() => {
    ((ann, ann_id), bo, admin) = (invited("ann", :steward), joined("bo"), signed_in("admin"))
    take_break(ann)
    get_help(ann, "Engraving glass")
    id = ask(bo, on: "Engraving glass")
    expect offered_to(bo, id) == "everyone"
    ann.send(deciding(reply_to(ann, id), :approved))
    for is_disabled in [true, false] { admin.send(Server.people.set_disabled(ann_id, is_disabled)) }

    again = signed_in("ann")
    bo.send(Server.breaks.end())
    expect again.send(Server.breaks.mine()) == :until_back
    again.send(Server.breaks.end())
    expect goes_to(bo, "Engraving glass") == "ann"
  })
}

test "a question that's asked as a break begins isn't left held for its member" {
  play(() => {
    (ann, bo, _) = ann_then_cy()
    calls = [
      bo.new_call(Server.questions.ask(subject_id(bo, "Focusing"), "Why?", "")),
      ann.new_call(Server.breaks.begin(none, true)),
    ]
    simulate(only: [], () => {
      expect tasks.map_index(2, i => calls[i].send().status() < 300) == [true, true]
      listed = bo.send(Server.board.list(Filter {}, "")).questions[0]
      holder: Text = if listed.stage is :turn(member, _) { member.name } else { "nobody" }
      expect (offered_to(bo, listed.id), holder) is ("ann", "nobody") | ("cy", "cy")
    })
  })
}
