import tasks
import server/scenarios { checkpoint, kill, start, wait }
import ./account { joined, signed_in }
import ./emails { mail_to, told }
import ./main { play }
import ./people { invited }
import ./questions
import ./roles { Role }
import ./scenes {
  ann_then_cy, ask, deciding, get_help, offered_to, reply_to, take_break, turn_mail_off,
}
import ./turns

with scenarios

test "a call goes to the stewards, and to the first five in line who aren't left out" {
  (is_disabled, fays_role) = each((false, Role.member), (true, Role.member), (false, Role.steward))
  play(() => {
    names = ["ann", "bo", "cy", "dee", "eve", "fay", "gus", "hal", "ida", "jo"]
    people = names.map(name => invited(name, if name == "fay" { fays_role } else { :member }))
    for (member, _) in people.reversed() { get_help(member) }
    ((ann, ann_id), bo) = (people[0], people[1].0)
    take_break(people[2].0)
    turn_mail_off(people[3].0)
    get_help(people[4].0, "Engraving glass")
    expect offered_to(bo, ask(bo, on: "Engraving glass")) == "eve"

    since = checkpoint()
    id = ask(bo)
    expect offered_to(bo, id) == "ann" and told(:call_for_help, since, id) == []
    if is_disabled {
      signed_in("admin").send(Server.people.set_disabled(ann_id, true))
    } else {
      ann.send(Server.turns.pass(id))
    }

    for time in [0h, 49h] {
      wait(time)
      expect told(:call_for_help, since, id) == ["admin", "eve", "fay", "gus", "hal", "ida"]
    }
  })
}

test "a disabled member takes none of the five places" {
  play(() => {
    people = ["a", "b", "c", "d", "e", "f", "g", "h"].map(name => invited(name))
    for (member, _) in people.reversed() { get_help(member) }
    signed_in("admin").send(Server.people.set_disabled(people[1].1, true))
    (id, since) = (ask(joined("bo")), checkpoint())
    people[0].0.send(Server.turns.pass(id))
    expect told(:call_for_help, since, id) == ["admin", "c", "d", "e", "f", "g"]
  })
}

test "a steward isn't called if they asked, had the turn, are on a break or have mail off" {
  play(() => {
    stewards = ["asker", "holder", "resting", "quiet"].map(name => invited(name, :steward).0)
    get_help(stewards[1])
    take_break(stewards[2])
    turn_mail_off(stewards[3])
    (id, since) = (ask(stewards[0]), checkpoint())
    stewards[1].send(Server.turns.pass(id))
    expect told(:call_for_help, since, id) == ["admin"]

    _ = reply_to(joined("bo"), id)
    expect mail_to("resting", since) == [:needs_check]
  })
}

test "a break calls for help with just those of its member's questions that need it" {
  play(() => {
    ((ann, bo, _), _) = (ann_then_cy(), joined("dee"))
    since = checkpoint()
    signed_in("admin").send(deciding(reply_to(ann, ask(bo)), :approved))
    second = ask(bo)
    _ = reply_to(ann, second, "Lift the lid")
    take_break(ann)
    expect told(:call_for_help, since, second) == ["admin", "cy"]
    expect told(:call_for_help, since) == ["admin", "cy"]
    expect not since.outgoing_calls("MAIL").any(sent => sent.contains("the lid"))
  })
}

test "a question that opens as it's asked calls for help, but not from a member on a break" {
  play(() => {
    (ann, bo, _) = ann_then_cy()
    take_break(ann)
    since = checkpoint()
    get_help(ann, "Engraving glass")
    id = ask(bo, on: "Engraving glass")
    expect told(:call_for_help, since, id) == ["admin"]
    expect mail_to("ann", since) == [:has_reply]
    _ = reply_to(ann, id)
  })
}

type Event = approved | taken_down | sent_back | withdrawn | accepted

test "a turn that runs out calls for help once, if its question needs help just then" {
  event = each(Event.all)
  play(() => {
    ((_, bo, _), admin) = (ann_then_cy(), signed_in("admin"))
    (id, since) = (ask(bo), checkpoint())
    reply_id = reply_to(admin, id)
    admin.send(deciding(reply_id, if event is :sent_back { :sent_back } else { :approved }, "Hm"))
    match event {
      :taken_down => admin.send(deciding(reply_id, :taken_down, "Unsafe"))
      :withdrawn => bo.send(Server.questions.withdraw(id))
      :accepted => bo.send(Server.questions.accept(reply_id))
      else => {}
    }

    wait(49h)
    if event is :approved { admin.send(deciding(reply_id, :taken_down, "Unsafe")) }
    kill()
    start([])
    expect told(:call_for_help, since)
      == if event is :taken_down | :sent_back { ["admin", "cy"] } else { [] }
  })
}

test "a pass and a break at the same time call for help once" {
  play(() => {
    (ann, bo, _) = ann_then_cy()
    id = ask(bo)
    calls = [ann.new_call(Server.turns.pass(id)), ann.new_call(Server.breaks.begin(none, true))]
    since = checkpoint()
    simulate(only: [], () => {
      _ = tasks.map_index(2, i => calls[i].send().status())
      expect told(:call_for_help, since, id) == ["admin", "cy"]
    })
  })
}

test "someone who's paused seconds after a question opens is called, unless the server was stopped" {
  play(() => {
    (_, bo, cy) = ann_then_cy()
    _ = ask(bo)
    wait(49h)  // This is Ann's first miss.
    get_help(cy)
    for_cy = ask(bo)
    wait(2s)
    expect offered_to(bo, ask(bo)) == "ann"
    wait(48h - 1m)

    (since, is_stopped) = (checkpoint(), each(false, true))
    if is_stopped { kill() }
    wait(2m)
    if is_stopped { start([]) }
    expect told(:call_for_help, since, for_cy)
      == if is_stopped { ["admin"] } else { ["admin", "ann"] }
  })
}
