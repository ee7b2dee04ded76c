import server/access_test { Customer }
import server/scenarios { anonymous, wait }
import server/two_worlds
import ./account { joined, signed_in }
import ./breaks
import ./follow_ups
import ./main { play }
import ./people { invited }
import ./questions
import ./saved/reply { Verdict }
import ./scenes { ask, deciding, get_help, reply_to, saving_account, taking_down }
import ./replies
import ./threads

// This fails if a user can see or change what's another's, or use what's only for staff. It finds
// each export by itself. The board is for all members, so what they share is listed here.
test "each route keeps users apart" with scenarios {
  set_time_limit(5m)
  access_test.run(play, set_up_users, [
    :shared("/_calls/account/join"),
    :shared_input("/_calls/account/update", "name"),  // A name that's taken is refused.
    :shared("/_calls/reset/*"),
    :shared("/_calls/subjects/list"),
    :shared("/_calls/board/list"),
    :shared("/_calls/inbox/mine"),
    :shared("/_calls/knowledge/*"),
    :shared("/_calls/questions/ask"),
    :shared("/_calls/replies/send"),
    :shared("/_calls/threads/one"),
  ])
}

// The test above lets a `:shared` route send anything. This one plays a scene twice, changing only
// a secret, and fails if any route then sends an outsider something different.
test "only stewards can tell what a member's email address is" with scenarios {
  set_time_limit(5m)
  two_worlds.run(play, worlds => {
    (admin, (bo, _)) = (signed_in("admin"), invited("bo"))
    _ = worlds.secretly_either(
      owner: admin,
      outsiders: [bo, anonymous()],
      () => admin.post_call(Server.people.invite("Ann", "ann@example.com", :member)),
      () => admin.post_call(Server.people.invite("Ann", "amy@example.com", :member)),
    )
  })
}

test "nothing tells the asker or another member what an unapproved reply says" with scenarios {
  set_time_limit(5m)
  two_worlds.run(play, worlds => {
    ((asker, _), bo, cy) = (invited("sam", :steward), joined("bo"), joined("cy"))
    id = ask(asker)
    _ = worlds.secretly_either(
      owner: bo,
      outsiders: [asker, cy, anonymous()],
      () => bo.post_call(Server.replies.send(id, "Open the lid")),
      () => bo.post_call(Server.replies.send(id, "Shut the lid")),
    )
  })
}

test "nothing tells them what a reply said once it's been sent back or taken down" with scenarios {
  set_time_limit(5m)
  verdict = each(Verdict.sent_back, Verdict.taken_down)
  two_worlds.run(play, worlds => {
    ((asker, _), bo, cy) = (invited("sam", :steward), joined("bo"), joined("cy"))
    (admin, id) = (signed_in("admin"), ask(asker))
    _ = worlds.secretly_either(
      owner: bo,
      outsiders: [copy asker, copy cy, anonymous()],
      () => bo.post_call(Server.replies.send(id, "Open the lid")),
      () => bo.post_call(Server.replies.send(id, "Tape the switch down")),
    )
    reply_id = bo.send(Server.threads.one(id)).replies[0].id
    if verdict is :taken_down {
      // This gives the asker a turn, which comes with a refresher of the answer that they accepted.
      admin.send(deciding(reply_id, :approved))
      asker.send(Server.questions.accept(reply_id))
      _ = ask(cy)
    }

    admin.send(deciding(reply_id, verdict, "Unsafe"))
  })
}

test "nothing tells another member what an addition said once it's taken down" with scenarios {
  set_time_limit(5m)
  two_worlds.run(play, worlds => {
    (ann, bo, cy, admin) = (joined("ann"), joined("bo"), joined("cy"), signed_in("admin"))
    get_help(ann)  // This puts the question at the top of her board.
    id = ask(bo)
    _ = worlds.secretly_either(
      owner: bo,
      outsiders: [ann, cy, anonymous()],
      () => bo.post_call(Server.follow_ups.add(id, "Open the lid")),
      () => bo.post_call(Server.follow_ups.add(id, "Tape the switch down")),
    )
    admin.send(taking_down(admin, id, "Unsafe"))
  })
}

test "nothing tells them why a reply was sent back" with scenarios {
  set_time_limit(5m)
  two_worlds.run(play, worlds => {
    ((asker, _), cy, admin) = (invited("sam", :steward), joined("cy"), signed_in("admin"))
    reply_id = reply_to(joined("bo"), ask(asker))
    _ = worlds.secretly_either(
      owner: admin,
      outsiders: [asker, cy, anonymous()],
      () => admin.post_call(deciding(reply_id, :sent_back, "Don't open the lid")),
      () => admin.post_call(deciding(reply_id, :sent_back, "Don't tape the switch down")),
    )
  })
}

test "nothing tells another member or a steward when a break ends" with scenarios {
  set_time_limit(5m)
  two_worlds.run(play, worlds => {
    ann = joined("ann")
    get_help(ann)
    _ = worlds.secretly_either(
      owner: ann,
      outsiders: [invited("bo").0, signed_in("admin"), anonymous()],
      () => ann.post_call(Server.breaks.begin(3, true)),
      () => ann.post_call(Server.breaks.begin(none, true)),
    )
  })
}

test "nothing tells them whether a break was chosen, or came of missed turns" with scenarios {
  set_time_limit(5m)
  two_worlds.run(play, worlds => {
    (ann, (bo, _)) = (joined("ann"), invited("bo"))
    get_help(ann)
    for _ in 0..2 {
      _ = ask(bo)
      wait(49h, jumps: 4)
    }

    // She replaces the break with one of her own, or else saves something that changes nothing.
    changing_nothing = saving_account(ann)
    _ = worlds.secretly_either(
      owner: ann,
      outsiders: [bo, signed_in("admin"), anonymous()],
      () => ann.post_call(Server.breaks.begin(none, true)),
      () => ann.post_call(changing_nothing),
    )
  })
}

// List what a lower role may use after `except`, so that a route that's added later is refused too.
const only_for_admins = """
  /_calls/people/* except /_calls/people/list /_calls/people/invite /_calls/people/withdraw
  /_calls/people/set_disabled
  """

// This is called for each of two users, on one server. If the test can't make an export work, it
// prints a line to add here, and a release waits for that.
fn set_up_users(name: Str) -> Customer {
  (user, signed_out, admin) = (joined(name), joined("old-{name}"), signed_in("admin"))
  expect signed_out.post("/_calls/sign_out", "").status() == 204
  ((clerk, _), (leaver, leaver_id)) =
    (invited("clerk-{name}", :steward), invited("left-{name}", :steward))
  admin.send(deciding(reply_to(admin, ask(user)), :approved))
  (question_id, unsafe) = (ask(clerk), reply_to(user, ask(clerk)))
  admin.send(deciding(unsafe, :approved))
  admin.send(deciding(unsafe, :taken_down, "Unsafe"))
  admin.send(deciding(reply_to(user, question_id), :sent_back, "Unsafe"))
  _ = reply_to(user, question_id)
  get_help(user)
  user.send(Server.follow_ups.add(ask(user), "More"))
  _ = ask(clerk)  // This gives the user a turn to pass.
  Customer {
    people: [user],
    staff: [copy admin, copy clerk],  // They may see every user's data.
    staff_only: [
      "/_calls/follow_ups/take_down",
      "/_calls/people/*",
      "/_calls/reviews/*",
      "/_calls/subjects/* except /_calls/subjects/list",
    ],
    refused: [(signed_out, "/_calls/account/me"), (clerk, only_for_admins)],
    leavers: [(leaver, admin.new_call(Server.people.set_disabled(leaver_id, true)))],
  }
}
