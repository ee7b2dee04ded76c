import test_tabs
import server/scenarios { checkpoint, kill, listen_at, set_peer, start, wait, write }
import ./account { joined, signed_in }
import ./emails { Email, kind_of, mail_to, recipient }
import ./follow_ups
import ./main { play }
import ./people { invited }
import ./roles { Role }
import ./samples { asked_by, judged, time_zero }
import ./saved/question { Answer, Question }
import ./saved/reply { Verdict }
import ./scenes {
  Cast, answer, ask, deciding, full_cast, get_help, readable, refusal, reply_to, taking_down,
  turn_mail_off,
}
import ./questions
import ./reviews
import ./threads

with scenarios

test "each person is mailed when it's their move" {
  play(() => {
    (ann, asker) = (joined("ann"), invited("sam", :steward).0)
    get_help(ann)
    wait(1m)
    since = checkpoint()
    id = ask(asker)
    signed_in("admin").send(deciding(reply_to(ann, id, "Lift the lid"), :sent_back, "No"))
    answer(ann, asker, id)

    expect mail_to("ann", since) == [:accepted, :sent_back, :your_turn]
    expect mail_to("admin", since) == [:needs_check, :needs_check]
    expect mail_to("sam", since) == [:has_reply]
    for sent in since.outgoing_calls("MAIL") {
      expect sent.body.contains("https://app.example/questions/{id}")
        and not sent.body.contains("the lid")
    }
  })
}

test "a reply that's approved after the answer is announced with nothing about accepting" {
  play(() => {
    (ann, bo, cy, admin) = (joined("ann"), joined("bo"), joined("cy"), signed_in("admin"))
    wants_mail = each(true, false)
    if not wants_mail { turn_mail_off(bo) }
    id = ask(bo)
    (anns, cys) = (reply_to(ann, id, "Use the gauge"), reply_to(cy, id, "Try a ramp"))
    since = checkpoint()
    admin.send(deciding(anns, :approved))
    wait(1m)
    bo.send(Server.questions.accept(anns))
    admin.send(deciding(cys, :approved))
    expect readable(bo, id) == ["Use the gauge", "Try a ramp"]
    if not wants_mail {
      expect mail_to("bo", since) == []
      return
    }

    expect mail_to("bo", since) == [:another_reply, :has_reply]
    sent = since.outgoing_calls("MAIL bo@example.com")
    expect sent[0].body.contains("If it helps, accept it.")
    expect kind_of(sent[1]) == :another_reply
    expect not sent[1].body.lower_ascii().contains("accept")
  })
}

type Move = approve | accept | take_down

// Three replies are written first. A move approves the next, or tries something on the last one.
test "an approval's email suggests accepting just when the asker can accept" (moves: [Move; 6]) {
  set_time_limit(5m)
  play(() => {
    (bo, admin) = (joined("bo"), signed_in("admin"))
    id = ask(bo)
    var unchecked = ["ann", "cy", "dee"].map(name => reply_to(joined(name), id)), newest = ""
    for move in moves {
      match move {
        :approve => {
          newest = unchecked.pop() else return
          since = checkpoint()
          admin.send(deciding(newest, :approved))
          sent = mail_to("bo", since)
          can_accept =
            bo.send(Server.threads.one(id)).replies.any(it => it.id == newest and it.may_accept)
          expect sent == if can_accept { [:has_reply] } else { [:another_reply] }
          expect since.outgoing_calls("MAIL bo@")[0].body.lower_ascii().contains("accept")
            == can_accept
        }
        :accept => _ = refusal(bo, Server.questions.accept(newest))
        :take_down => _ = refusal(admin, deciding(newest, :taken_down, "Unsafe"))
      }

      wait(1m)
    }
  })
}

test "someone who turns email off is still warned of an unsafe reply" with test_tabs {
  play(() => {
    (ann, admin) = (joined("ann"), signed_in("admin"))
    tab = ann.open_tab("/account")
    tab.type("Name", "Ann Okafor")
    tab.click("Email me about my turns, questions and replies")
    tab.click("Save")
    expect ann.send(Server.account.me()).name == "Ann Okafor"

    since = checkpoint()
    reply_id = reply_to(admin, ask(ann))
    admin.send(deciding(reply_id, :approved))
    admin.send(deciding(reply_id, :taken_down, "It catches fire"))
    expect mail_to("ann", since) == [:dont_follow]
  })
}

test "the author of an unsafe reply is warned, with a link and none of its words" {
  play(() => {
    (ann, bo, admin) = (joined("ann"), joined("bo"), signed_in("admin"))
    for member in [copy ann, copy bo] { turn_mail_off(member) }
    get_help(ann)
    id = ask(bo)
    reply_id = reply_to(ann, id, "Vinyl is fine")
    admin.send(deciding(reply_id, :approved))
    wait(1m)

    since = checkpoint()
    admin.send(deciding(reply_id, :taken_down, "That gives off chlorine"))
    expect mail_to("bo", since) == [:dont_follow]
    expect mail_to("ann", since) == [:yours_unsafe]
    sent = since.outgoing_calls("MAIL ann@example.com")[0]
    expect sent.body.contains("https://app.example/questions/{id}")
    expect not sent.contains("Vinyl") and not sent.contains("chlorine")
  })
}

test "a steward who takes down their own reply isn't mailed about it" {
  play(() => {
    admin = signed_in("admin")
    reply_id = reply_to(admin, ask(joined("bo")))
    admin.send(deciding(reply_id, :approved))
    wait(1m)

    since = checkpoint()
    admin.send(deciding(reply_id, :taken_down, "It catches fire"))
    expect mail_to("bo", since) == [:dont_follow]
    expect mail_to("admin", since) == []
  })
}

test "other mail outlasts two days of outage but not four, and the reply stays in the queue" {
  outage = each(48h, 96h)
  play(() => {
    Cast { admin, ann, bo, .. } = full_cast()
    id = ask(ann)
    wait(1m)
    set_peer("smtp", :down)
    reply_id = reply_to(bo, id)
    wait(outage)

    since = checkpoint()
    set_peer("smtp", :ok)
    wait(24h)
    expect mail_to("admin", since) == if outage == 48h { [:needs_check] } else { [] }
    expect admin.send(Server.reviews.queue()).flat_map(it => it.replies.map(reply => reply.id))
      == [reply_id]
  })
}

test "a warning is still sent once the mail relay is back from four days down" {
  play(() => {
    (ann, admin) = (joined("ann"), signed_in("admin"))
    reply_id = reply_to(admin, ask(ann))
    admin.send(deciding(reply_id, :approved))
    wait(1m)
    set_peer("smtp", :down)
    admin.send(deciding(reply_id, :taken_down, "It catches fire"))
    wait(96h)

    since = checkpoint()
    set_peer("smtp", :ok)
    wait(1h)
    expect mail_to("ann", since) == [:dont_follow]
  })
}

type Obstacle = mail_turned_off | account_disabled | relay_down | relay_refuses | restart

test "whatever is in the way for a while, everyone who should be warned is" with test_tabs {
  set_time_limit(5m)
  (obstacle, delay) = (each(Obstacle.all), each(1h, 200h))
  authors_role = each(Role.member, Role.steward)
  play(() => {
    ((ann, ann_id), (bo, bo_id)) = (invited("ann"), invited("bo", authors_role))
    admin = signed_in("admin")
    (reply_id, added_to) = (reply_to(bo, ask(ann)), ask(ann))
    ann.send(Server.follow_ups.add(added_to, "More"))
    admin.send(deciding(reply_id, :approved))
    wait(1m)
    match obstacle {
      :mail_turned_off => for member in [copy ann, copy bo] {
        tab = member.open_tab("/account")
        tab.click("Email me about my turns, questions and replies")
        tab.click("Save")
        tab.close()
      }
      :account_disabled => for id in [copy ann_id, copy bo_id] {
        admin.send(Server.people.set_disabled(id, true))
      }
      :relay_down | :restart => set_peer("smtp", :down)
      :relay_refuses => set_peer("smtp", :status(550))
    }

    var since = checkpoint()
    admin.send(deciding(reply_id, :taken_down, "It catches fire"))
    admin.send(taking_down(admin, added_to, "It catches fire"))
    wait(1m)
    if obstacle is :restart { kill() }
    wait(delay)
    if obstacle is :relay_refuses { since = checkpoint() }  // The refused tries don't count.
    set_peer("smtp", :ok, optional: true)
    if obstacle is :restart { start([]) }
    wait(1h)
    expect mail_to("ann", since) == [:addition_unsafe, :dont_follow]
    expect mail_to("bo", since) == [:yours_unsafe]
    expect since.outgoing_calls("MAIL").size == 3
  })
}

// ## Mail that was waiting when its reply was taken down

test "after an outage, a reply that was accepted and taken down brings only its warnings" {
  set_time_limit(2m)
  is_restarted = each(false, true)
  play(() => {
    (ann, bo, admin) = (joined("ann"), joined("bo"), signed_in("admin"))
    reply_id = reply_to(bo, ask(ann))
    wait(1m)
    set_peer("smtp", :down)
    admin.send(deciding(reply_id, :approved))
    ann.send(Server.questions.accept(reply_id))
    wait(10m)
    admin.send(deciding(reply_id, :taken_down, "It catches fire"))
    if is_restarted {
      kill()
      start([])
    }

    wait(1m)
    since = checkpoint()
    set_peer("smtp", :ok)
    wait(1h)
    expect mail_to("ann", since) == [:dont_follow]
    expect mail_to("bo", since) == [:yours_unsafe]
  })
}

test "after an outage, the asker still hears of a reply that wasn't taken down" {
  play(() => {
    (ann, admin) = (joined("ann"), signed_in("admin"))
    id = ask(ann)
    (bos, cys) = (reply_to(joined("bo"), id), reply_to(joined("cy"), id))
    wait(1m)
    set_peer("smtp", :down)
    admin.send(deciding(bos, :approved))
    admin.send(deciding(cys, :approved))
    admin.send(deciding(bos, :taken_down, "It catches fire"))
    wait(1m)
    since = checkpoint()
    set_peer("smtp", :ok)
    wait(1h)
    expect mail_to("ann", since) == [:dont_follow, :has_reply]
  })
}

// To `judge` a reply is to approve it, and the next time to take it down.
type Nth = Int where 0 <= it <= 2
type OutageMove = judge(Nth) | accept(Nth) | restart | let_mail_through

data Owed { to: Text, email: Email, speaks_well_of: Int? = none }

test "an outage ends with every email that's owed, but none that speaks well of an unsafe reply" (
  moves: [OutageMove; 10],
) {
  set_time_limit(5m)
  play(() => {
    (ann, admin) = (joined("ann"), signed_in("admin"))
    (id, authors) = (ask(ann), ["bo", "cy", "dee"])
    replies = authors.map(name => reply_to(joined(name), id))
    var verdicts: List<Verdict?> = [none, none, none], is_answered = false, owed = List<Owed>()
    wait(1m)
    set_peer("smtp", :down, optional: true)
    for move in moves[..] + [OutageMove.let_mail_through] {
      match move {
        :judge(n) if verdicts[n] is none => {
          admin.send(deciding(replies[n], :approved))
          verdicts[n] = :approved
          email: Email = if is_answered { :another_reply } else { :has_reply }
          owed.push(Owed { to: "ann", email, speaks_well_of: n })
        }
        :judge(n) if verdicts[n] == :approved => {
          admin.send(deciding(replies[n], :taken_down, "Unsafe"))
          verdicts[n] = :taken_down
          owed.retain(it => it.speaks_well_of != n)
          owed.push(Owed { to: "ann", email: :dont_follow })
          owed.push(Owed { to: authors[n], email: :yours_unsafe })
        }
        :accept(n) if verdicts[n] == :approved and not is_answered => {
          ann.send(Server.questions.accept(replies[n]))
          is_answered = true
          owed.push(Owed { to: authors[n], email: :accepted, speaks_well_of: n })
        }
        :judge(_) | :accept(_) => {}
        :restart => {
          kill()
          start([])
        }
        :let_mail_through => {
          since = checkpoint()
          set_peer("smtp", :ok, optional: true)
          wait(30m, jumps: 10)
          sent = since.outgoing_calls("MAIL")
            .map(it => (recipient(it), kind_of(it)?.name else "another"))
          expect sent.sorted() == owed.map(it => (it.to, it.email.name)).sorted()
          owed.clear()
          set_peer("smtp", :down, optional: true)
        }
      }
    }
  })
}

test "queued mail that names no reply is dropped just if the one that it was about is taken down" {
  (at, now, reply_id) = (time_zero, time_zero + 1h, each("unsafe", "safe"))
  var db = State {}
  db.replies.insert("unsafe", judged(:taken_down, at: at + 10m))  // It was approved at `at`.
  db.replies.insert("safe", judged(:approved, at: at + 1ms))
  chosen = Answer { reply_id, helper_id: "bo", accepted_at: at + 5m }
  db.questions.insert("q", Question { ..asked_by("ann"), status: :answered(chosen) })

  for kind in [Kind.approved, Kind.another_reply] {
    notice = Notice { kind, member_id: "ann", question_id: "q" }
    expect not is_still_true(db, notice, at, now) and is_still_true(db, notice, at + 1ms, now)
  }

  thanks = Notice { kind: :accepted, member_id: "bo", question_id: "q" }
  expect is_still_true(db, thanks, at + 5m, now) == (reply_id == "safe")
}

test "a reply that's taken down while the relay hangs isn't spoken well of when that wakes" {
  is_taken_down = each(false, true)
  play(() => {
    (ann, admin) = (joined("ann"), signed_in("admin"))
    reply_id = reply_to(admin, ask(ann))
    wait(1m)
    kill()
    listen_at("relay", 2525)
    start(["SMTP=127.0.0.1:2525"])
    admin.send(deciding(reply_id, :approved))
    wait(2s)
    if is_taken_down {
      admin.send(deciding(reply_id, :taken_down, "It catches fire"))
    }

    wait(2s)

    // The approval's connection has waited all this time for the relay's greeting.
    var heard = ""
    for line in ["220 hello", "250 ok", "250 ok", "250 ok", "354 go on"] {
      for said in write("relay", "{line}\r\n", 1s) { heard.add(said.body) }
    }

    expect heard.contains(Email.has_reply.subject) == not is_taken_down
    if not is_taken_down { return }
    kill()
    since = checkpoint()
    start(["SMTP={scenarios.mail_relay_address("smtp")}"])
    wait(1h)
    expect mail_to("ann", since) == [:dont_follow]
  })
}
