import server/scenarios { checkpoint, kill, move_clock, set_peer, start, wait }
import ./account { signed_in }
import ./emails { told }
import ./main { play }
import ./questions
import ./replies
import ./scenes { ann_then_cy, ask, deciding, reply_to, turn_mail_off }
import ./turns

with scenarios

test "an idle turn gets one reminder, after 24 hours" {
  play(() => {
    (_, bo, _) = ann_then_cy()
    (id, since) = (ask(bo), checkpoint())
    wait(24h - 70s)
    expect told(:reminder, since) == []
    expect told(:reminder, since, id) == ["ann"]

    kill()
    move_clock(-1h)
    start([])
    wait(30h)
    expect told(:reminder, since) == ["ann"]
  })
}

table Event              | is_reminded: Bool {
  she_replies            | false
  hers_is_sent_back      | false
  hers_is_taken_down     | false
  she_takes_it_back      | true
  she_takes_it_back_late | false
  she_passes             | false
  she_turns_mail_off     | false
  it_is_withdrawn        | false
  another_is_unchecked   | true
  another_is_approved    | false
  another_is_taken_down  | true
}

test "a reminder is sent just if the turn is running and idle after its first day" {
  set_time_limit(2m)
  event = each(Event.all)
  play(() => {
    ((ann, bo, _), admin) = (ann_then_cy(), signed_in("admin"))
    (id, since) = (ask(bo), checkpoint())
    match event {
      :she_replies => _ = reply_to(ann, id)
      :hers_is_sent_back => admin.send(deciding(reply_to(ann, id), :sent_back, "No"))
      :hers_is_taken_down | :another_is_taken_down => {
        reply_id = reply_to(if event is :hers_is_taken_down { ann } else { admin }, id)
        admin.send(deciding(reply_id, :approved))
        admin.send(deciding(reply_id, :taken_down, "Unsafe"))
      }
      :she_takes_it_back | :she_takes_it_back_late => {
        reply_id = reply_to(ann, id)
        if event is :she_takes_it_back_late { wait(25h) }
        ann.send(Server.replies.take_back(reply_id))
      }
      :she_passes => ann.send(Server.turns.pass(id))
      :she_turns_mail_off => turn_mail_off(ann)
      :it_is_withdrawn => bo.send(Server.questions.withdraw(id))
      :another_is_unchecked => _ = reply_to(admin, id)
      :another_is_approved => admin.send(deciding(reply_to(admin, id), :approved))
    }

    wait(49h)
    expect told(:reminder, since) == if event.is_reminded { ["ann"] } else { [] }
  })
}

test "a reminder that an outage holds up is sent only if the turn is still running" {
  (is_server_down, outage) = (each(true, false), each(40h, 49h))
  play(() => {
    (_, bo, _) = ann_then_cy()
    _ = ask(bo)
    wait(1m)
    if is_server_down { kill() } else { set_peer("smtp", :down) }
    wait(outage)
    since = checkpoint()
    if is_server_down { start([]) } else { set_peer("smtp", :ok) }
    wait(1h)
    expect told(:reminder, since) == if outage < 48h { ["ann"] } else { [] }
  })
}
