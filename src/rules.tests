// These tests break each rule on purpose. The mutations never do, so nothing else would notice if
// one were weakened.
import ./roles { Role }
import ./samples { asked_by, glass_board, judged, time_zero, written_by }
import ./saved/profile { Profile, UserName }
import ./saved/question { Answer, Status, TakeDown }
import ./saved/reply { Verdict }
import ./saved/subject { Subject }
import ./saved/turn_break { Break }

const start = time_zero

// Ann has asked the question "q".
fn sample() -> State {
  var db = glass_board()
  for id in ["ann", "bo", "cy", "di", "sam"] { db.profiles.insert(id, Profile { name: "Someone" }) }
  db.questions.insert("q", asked_by("ann"))
  db
}

fn set_status(edit db: State, status: Status) {
  _ = db.questions.update("q", question => { question.status = status })
}

// Returns the name of the first rule that the change breaks, or "". Sam is the steward. Anyone
// else's new question or reply is counted toward their limit.
fn broken(before: State, user_id: Str, change: fn(edit State), now: Moment = start) -> Text {
  broken_as_is(before, user_id, now, db => {
    change(edit db)
    if user_id == "sam" { return }
    if db.questions.size() > before.questions.size() { db.asked.put(user_id, [now]) }
    if db.replies.size() > before.replies.size() { db.replied.put(user_id, [now]) }
  })
}

fn broken_as_is(before: State, user_id: Str, now: Moment, change: fn(edit State)) -> Text {
  role = if user_id == "sam" { Role.steward } else { Role.member }
  var after = copy before, tx = saved_state.fake_tx(user_id, now, role.rank())
  change(edit after)
  saved_state.run_rules(before, after, edit tx)
  if tx.broken_rule is some(rule) { "{rule.text()}" } else { "" }
}

test "only a steward can change someone else's profile" {
  renamed = Profile { name: "Ann" }
  expect broken(sample(), each("ann", "sam"), db => db.profiles.put("ann", renamed)) == ""
  expect broken(sample(), "bo", db => db.profiles.put("ann", renamed)).contains("profile")
}

test "members can't mark themselves as disabled, or as enabled again" {
  is_disabled = each(false, true)
  var before = sample()
  before.profiles.put("ann", Profile { name: "Ann", is_disabled })
  flipped = Profile { name: "Ann", is_disabled: not is_disabled }
  expect broken(before, "sam", db => db.profiles.put("ann", flipped)) == ""
  expect broken(before, "ann", db => db.profiles.put("ann", flipped)).contains("as disabled")
}

test "nobody is given a name that another account has, though those who share one keep it" {
  rule = "a name that another account has"
  var before = sample()
  before.profiles.put("ann", Profile { name: "Ann Lee" })
  (copied, quiet) = (Profile { name: " ann  LEE" }, Profile { name: "Someone", wants_mail: false })
  for (caller, id) in [("bo", "bo"), ("new", "new"), ("sam", "new")] {
    expect broken(before, caller, db => db.profiles.put(id, copied)).contains(rule)
  }

  expect broken(before, "ann", db => db.profiles.put("ann", copied)) == ""
  expect broken(before, "bo", db => db.profiles.put("bo", quiet)) == ""
  expect broken(before, "ann", db => db.profiles.put("ann", quiet)).contains(rule)
  both = broken(sample(), "sam", db => {
    for id in ["bo", "cy"] { db.profiles.put(id, copied) }
  })

  expect both.contains(rule)
}

test "only a new admin who adds themselves may be a second Admin" {
  var before = sample()
  before.profiles.put("ann", Profile { name: "Admin" })
  (caller, id, role) = (each("new", "bo"), each("new", "bo"), each(Role.all))
  name: UserName = each("Admin", "admin")
  var after = copy before
  after.profiles.put(id, Profile { name })
  expect names_are_not_taken(before, after, saved_state.fake_tx(caller, start, role.rank()))
    == (caller == "new" and id == "new" and role is :admin and name == "Admin")
}

test "only a steward can change a subject, and nobody can remove one" {
  wood = Subject { name: "Wood", summary: "" }
  id = each("glass", "wood")
  expect broken(sample(), "sam", db => db.subjects.put(id, wood)) == ""
  expect broken(sample(), "bo", db => db.subjects.put(id, wood)).contains("subject")
  expect broken(sample(), "sam", db => db.subjects.remove("glass")).contains("subject")
}

test "a question is asked in the caller's name, and stays as it was asked" {
  rule = "stays as it was asked"
  expect broken(sample(), "bo", db => db.questions.put("new", asked_by("bo"))) == ""
  expect broken(sample(), "bo", db => db.questions.put("new", asked_by("cy"))).contains(rule)
  expect broken(sample(), "ann", db => db.questions.remove("q")).contains(rule)

  reworded = Question { ..asked_by("ann"), details: "It's PVC" }
  expect broken(sample(), "ann", db => db.questions.put("q", reworded)).contains(rule)
}

test "a question isn't asked under a subject that's retired or missing" {
  var before = sample()
  before.subjects.put("glass", Subject { name: "Glass", summary: "", is_retired: true })
  asked = Question { ..asked_by("bo"), subject_id: each("glass", "wood") }
  expect broken(before, "bo", db => db.questions.put("new", asked)).contains("a question is asked")
}

test "only the asker or a steward withdraws a question, and it isn't reopened" {
  expect broken(sample(), each("ann", "sam"), db => set_status(edit db, :withdrawn)) == ""
  expect broken(sample(), "bo", db => set_status(edit db, :withdrawn)).contains("closed once")

  var closed = sample()
  set_status(edit closed, :withdrawn)
  expect broken(closed, "ann", db => set_status(edit db, :unanswered)).contains("closed once")
}

test "only the asker adds to a question, and what they add stays" {
  (rule, added) = ("only the asker adds", Addition("More", start))
  var before = sample()
  expect broken(before, "ann", db => db.additions.put(("q", "1"), added)) == ""
  expect broken(before, "sam", db => db.additions.put(("q", "1"), added)).contains(rule)

  before.additions.put(("q", "1"), added)
  expect broken(before, "ann", db => db.additions.remove(("q", "1"))).contains(rule)
  reworded = Addition("Less", start)
  expect broken(before, each("ann", "sam"), db => db.additions.put(("q", "1"), reworded))
    .contains(rule)
}

test "nothing is added to a question an eleventh time, or once it's closed" {
  (rule, added) = ("up to ten times", Addition("More", start))
  var before = sample(), closed = sample()
  for n in 1..=9 { before.additions.put(("q", "{n}"), added) }
  expect broken(before, "ann", db => db.additions.put(("q", "10"), added)) == ""
  before.additions.put(("q", "10"), added)
  expect broken(before, "ann", db => db.additions.put(("q", "11"), added)).contains(rule)

  set_status(edit closed, :withdrawn)
  expect broken(closed, "ann", db => db.additions.put(("q", "1"), added)).contains(rule)
}

fn put_addition(edit db: State, take_down: TakeDown?) {
  var added = Addition("More", start)
  added.take_down = take_down
  db.additions.put(("q", "1"), added)
}

test "only a steward takes an addition down, in their own name, with a reason, and for good" {
  (rule, right) =
    ("takes an addition down", TakeDown { steward_id: "sam", at: start, reason: "No" })
  var before = sample()
  expect broken(before, "ann", db => put_addition(edit db, right)).contains(rule)
  put_addition(edit before, none)
  set_status(edit before, each(Status.unanswered, Status.withdrawn))
  expect broken(before, "sam", db => put_addition(edit db, right)) == ""
  anns = TakeDown { ..right, steward_id: "ann" }
  expect broken(before, "ann", db => put_addition(edit db, anns)).contains(rule)
  for wrong in [anns, TakeDown { ..right, reason: " " }, TakeDown { ..right, at: start + 1ms }] {
    expect broken(before, "sam", db => put_addition(edit db, wrong)).contains(rule)
  }

  put_addition(edit before, right)
  for later in [none, some(TakeDown { ..right, reason: "Never" })] {
    expect broken(before, "sam", db => put_addition(edit db, later)).contains(rule)
  }
}

// ## Replies

fn with_reply(reply: Reply) -> State {
  var db = sample()
  db.replies.insert("r", reply)
  db
}

test "nobody replies in another's name, to their own question or to a closed one" {
  rule = "who may reply"
  expect broken(sample(), "bo", db => db.replies.put("r", written_by("bo"))) == ""
  expect broken(sample(), "cy", db => db.replies.put("r", written_by("bo"))).contains(rule)
  expect broken(sample(), "ann", db => db.replies.put("r", written_by("ann"))).contains(rule)

  var closed = sample()
  set_status(edit closed, :withdrawn)
  expect broken(closed, "bo", db => db.replies.put("r", written_by("bo"))).contains(rule)
}

test "a member has at most one unchecked reply to a question" {
  (unchecked, checked) = (with_reply(judged(none)), with_reply(judged(:sent_back)))
  expect broken(checked, "bo", db => db.replies.put("new", written_by("bo"))) == ""
  expect broken(unchecked, "cy", db => db.replies.put("new", written_by("cy"))) == ""
  expect broken(unchecked, "bo", db => db.replies.put("new", written_by("bo")))
    .contains("one unchecked")
}

test "a reply's words never change, and only an unchecked one is taken back" {
  (rule, unchecked) = ("stays as it was written", with_reply(written_by("bo")))
  expect broken(unchecked, "bo", db => db.replies.remove("r")) == ""
  expect broken(unchecked, "sam", db => db.replies.remove("r")).contains(rule)
  expect broken(unchecked, "bo", db => db.replies.put("r", written_by("bo", "No"))).contains(rule)
  expect broken(with_reply(judged(:approved)), "bo", db => db.replies.remove("r")).contains(rule)
}

test "only a steward who isn't the asker can check a reply" {
  (rule, by_cy) = ("can check a reply", judged(:approved, steward_id: "cy"))
  var unchecked = with_reply(written_by("bo"))
  expect broken(unchecked, "sam", db => db.replies.put("r", judged(:approved))) == ""
  expect broken(unchecked, "cy", db => db.replies.put("r", by_cy)).contains(rule)
  expect broken(unchecked, "sam", db => db.replies.put("r", by_cy)).contains(rule)
  expect broken(sample(), "bo", db => db.replies.put("r", judged(:approved))).contains(rule)

  unchecked.questions.put("q", asked_by("sam"))
  expect broken(unchecked, "sam", db => db.replies.put("r", judged(:approved))).contains(rule)
}

test "a reply's words and its note are saved under its author, or nobody could read them" {
  misfiled = Reply { ..written_by("cy"), author_id: "bo" }
  expect broken(sample(), "bo", db => db.replies.put("r", misfiled)).contains("who may reply")

  noted = Reply { ..written_by("bo"), review: judged(:approved, author_id: "cy").review }
  expect broken(with_reply(judged(none)), "sam", db => db.replies.put("r", noted))
    .contains("can check a reply")
}

test "a reply is approved or sent back once, and only an approved one is taken down" {
  verdicts: List<Verdict?> = [none, :approved, :sent_back, :taken_down]
  steps: List<(Verdict?, Verdict)> = [
    (none, :approved), (none, :sent_back), (:approved, :taken_down),
  ]
  for earlier in verdicts {
    for next in Verdict.all {
      rule = broken(
        with_reply(judged(earlier)),
        "sam",
        db => db.replies.put("r", judged(next, "Another note")),
      )
      if steps.has((earlier, next)) {
        expect rule == ""
      } else {
        expect rule.contains("checked once")
      }
    }
  }
}

test "once a question is withdrawn, its replies can be taken down but not checked" {
  var unchecked = with_reply(judged(none)), approved = with_reply(judged(:approved))
  set_status(edit unchecked, :withdrawn)
  set_status(edit approved, :withdrawn)
  checked = judged(each(Verdict.approved, Verdict.sent_back))
  expect broken(unchecked, "sam", db => db.replies.put("r", checked)).contains("checked once")
  expect broken(approved, "sam", db => db.replies.put("r", judged(:taken_down))) == ""
}

test "a verdict records how many additions its question had" {
  var before = with_reply(judged(none))
  before.additions.put(("q", "1"), Addition("More", start))
  counts: List<Int?> = [none, 0, 1, 2]
  for additions_seen in counts {
    approved = judged(:approved, additions_seen: additions_seen)
    rule = broken(before, "sam", db => db.replies.put("r", approved))
    if additions_seen == 1 { expect rule == "" } else { expect rule.contains("how many") }
  }
}

// ## Daily limits

type Post = question | reply

fn add_post(edit db: State, post: Post, user_id: Str) {
  match post {
    :question => db.questions.put("new", asked_by(user_id))
    :reply => db.replies.put("new", written_by(user_id))
  }
}

fn put_times(edit db: State, post: Post, user_id: Str, times: List<Moment>) {
  if post is :question { db.asked.put(user_id, times) } else { db.replied.put(user_id, times) }
}

// Returns the rule that Bo breaks by posting, if that takes his times from `earlier` to `later`.
fn broken_by_posting(post: Post, earlier: List<Moment>, later: List<Moment>) -> Text {
  var before = sample()
  put_times(edit before, post, "bo", earlier)
  broken_as_is(before, "bo", start, db => {
    add_post(edit db, post, "bo")
    put_times(edit db, post, "bo", later)
  })
}

test "a member's post adds its time to those that they had" {
  (post, earlier) = (each(Post.all), start - 30h)
  expect broken_by_posting(post, [earlier], [earlier, start]) == ""
  wrong: List<List<Moment>> = [[earlier], [start], [earlier, earlier], [earlier, start, start]]
  for later in wrong {
    expect broken_by_posting(post, [earlier], later).contains("is counted")
  }
}

test "two questions aren't counted as one" {
  rule = broken(sample(), "bo", db => {
    for id in ["first", "second"] { db.questions.put(id, asked_by("bo")) }
  })

  expect rule.contains("is counted")
}

test "two replies aren't counted as one by taking a third back" {
  var before = with_reply(written_by("bo"))
  before.questions.put("other", asked_by("ann"))
  rule = broken(before, "bo", db => {
    db.replies.remove("r")
    for id in ["q", "other"] {
      db.replies.put(id, Reply { ..written_by("bo"), question_id: id })
    }
  })

  expect rule.contains("is counted")
}

test "nothing is counted for a steward, for someone else or without a post, and no time is lost" {
  (post, rule) = (each(Post.all), "nothing else changes what's counted")
  expect broken_as_is(sample(), "sam", start, db => add_post(edit db, post, "sam")) == ""
  for (poster, counted) in [("sam", "sam"), ("bo", "cy")] {
    miscounted = broken(sample(), poster, db => {
      add_post(edit db, post, poster)
      put_times(edit db, post, counted, [start])
    })

    expect miscounted == rule
  }

  var before = sample()
  expect broken(before, "bo", db => put_times(edit db, post, "bo", [start])) == rule
  put_times(edit before, post, "bo", [start])
  expect broken(before, each("bo", "sam"), db => put_times(edit db, post, "bo", [])) == rule
}

test "an 11th question or a 31st reply isn't saved until the others are 24 hours old" {
  (post, most) = each((Post.question, 10), (Post.reply, 30))
  for count in [most - 1, most] {
    for age in [-48h, 0h, 24h - 1ms, 24h] {
      earlier = List.filled(count, start - age)
      rule = broken_by_posting(post, earlier, earlier + [start])
      if count == most and age < 24h { expect rule.contains("24 hours") } else { expect rule == "" }
    }
  }
}

// ## Answers and lines

// Marks Bo's reply as the answer, and leaves the line as given.
fn force_answer(edit db: State, line: List<Text>, helper_id: Str = "bo") {
  set_status(edit db, :answered(Answer { reply_id: "r", helper_id, accepted_at: start }))
  db.lines.put("glass", line)
}

test "only the asker accepts an answer, which has to be approved, and its author gets the credit" {
  (rule, approved) = ("closed once", with_reply(judged(:approved)))
  expect broken(approved, "ann", db => force_answer(edit db, ["ann"])) == ""
  expect broken(approved, each("bo", "sam"), db => force_answer(edit db, ["ann"])).contains(rule)
  expect broken(approved, "ann", db => force_answer(edit db, ["ann"], "cy")).contains(rule)

  unchecked = with_reply(written_by("bo"))
  expect broken(unchecked, "ann", db => force_answer(edit db, ["ann"])).contains(rule)
}

test "a reply that was sent back, taken down or written for another question isn't accepted" {
  elsewhere = Reply { ..judged(:approved), question_id: "other" }
  for reply in [judged(:sent_back), judged(:taken_down), elsewhere] {
    rule = broken(with_reply(reply), "ann", db => force_answer(edit db, ["ann"]))
    expect rule.contains("closed once")
  }
}

test "being helped moves the asker to the front, and nothing else changes a line" {
  var before = with_reply(judged(:approved))
  before.lines.put("glass", ["cy", "di"])
  expect broken(before, "ann", db => force_answer(edit db, ["ann", "cy", "di"])) == ""
  expect broken(before, "ann", db => force_answer(edit db, ["cy", "di"])).contains("the front")

  rule = "nothing else changes a line"
  expect broken(before, "ann", db => force_answer(edit db, ["ann", "di", "cy"])) == rule
  expect broken(before, "di", db => db.lines.put("glass", ["di", "cy"])) == rule
}

// ## Turns

const bos_turn = Turn { member_id: "bo", ends_at: start + 48h }

fn put_turn(edit db: State, id: Str, turn: Turn?) {
  db.questions.put(id, Question { ..asked_by("ann"), turn })
}

fn in_bos_turn() -> State {
  var db = sample()
  put_turn(edit db, "q", bos_turn)
  db
}

test "a new question is offered to the next free member in line, for two days" {
  var before = in_bos_turn()
  before.lines.put("glass", ["ann", "bo", "cy", "di"])
  right = Turn { ..bos_turn, member_id: "cy" }
  expect broken(before, "ann", db => put_turn(edit db, "new", right)) == ""

  wrong_turns: List<Turn?> = [
    none,
    bos_turn,
    Turn { ..right, member_id: "di" },
    Turn { ..right, ends_at: start + 24h },
  ]
  for wrong in wrong_turns {
    expect broken(before, "ann", db => put_turn(edit db, "new", wrong)).contains("next free")
  }
}

test "a turn stays its member's until they pass, they leave or the time is up" {
  (passed, timed_out) =
    (Turn { ..bos_turn, ending: :passed }, Turn { ..bos_turn, ending: :timed_out })
  expect broken(in_bos_turn(), "bo", db => put_turn(edit db, "q", passed)) == ""
  expect broken(in_bos_turn(), "", db => miss_turn(edit db), start + 48h) == ""

  wrong_turns: List<Turn?> = [
    none,
    passed,
    timed_out,
    Turn { ..bos_turn, ending: :member_left },
    Turn { ..bos_turn, member_id: "cy" },
    Turn { ..bos_turn, ends_at: start },
  ]
  for wrong in wrong_turns {
    expect broken(in_bos_turn(), "sam", db => put_turn(edit db, "q", wrong))
      .contains("a turn stays")
  }
}

test "a turn's reminder isn't dealt with early, or made due again" {
  (rule, reminded) = ("reminder", Turn { ..bos_turn, is_past_reminding: true })
  var before = in_bos_turn()
  expect broken(before, "", db => put_turn(edit db, "q", reminded), start + 24h) == ""
  expect broken(before, "", db => put_turn(edit db, "q", reminded), start + 23h).contains(rule)
  put_turn(edit before, "q", reminded)
  expect broken(before, "", db => put_turn(edit db, "q", bos_turn), start + 25h).contains(rule)
}

test "until the very end of a turn, only its member or a steward can reply" {
  (author, now) = (each("bo", "sam", "cy"), start + each(0s, 48h - 1ms, 48h))
  reply = Reply { ..written_by(author), written_at: now }
  rule = broken(in_bos_turn(), author, db => db.replies.put("r", reply), now)
  is_too_soon = author == "cy" and now != start + 48h
  if is_too_soon { expect rule.contains("who may reply") } else { expect rule == "" }
}

const answered_turn = Turn { ..bos_turn, has_answered: true }

// Returns the rule that Sam breaks by saving a reply's verdict along with the turn on "q".
fn broken_by_checking(reply: Reply, turn: Turn) -> Text {
  var before = in_bos_turn()
  before.questions.insert("other", asked_by("ann"))
  before.replies.insert("r", Reply { ..reply, review: none })
  broken(before, "sam", db => {
    db.replies.put("r", reply)
    put_turn(edit db, "q", turn)
  })
}

test "a member has answered just when their own reply to that question is approved" {
  expect broken_by_checking(judged(:approved), answered_turn) == ""
  expect broken_by_checking(judged(:approved), bos_turn).contains("stops waiting")

  rule = "hasn't answered until"
  expect broken(in_bos_turn(), "sam", db => put_turn(edit db, "q", answered_turn)).contains(rule)
  others = [
    judged(none),
    judged(:sent_back),
    judged(:approved, author_id: "sam"),
    Reply { ..judged(:approved), question_id: "other" },
  ]
  for other in others {
    expect broken_by_checking(other, bos_turn) == ""
    expect broken_by_checking(other, answered_turn).contains(rule)
  }
}

test "a question that has stopped waiting never waits again" {
  var before = sample()
  put_turn(edit before, "q", each(answered_turn, Turn { ..bos_turn, ending: :passed }))
  expect broken(before, each("bo", "sam"), db => put_turn(edit db, "q", bos_turn))
    .contains("a turn stays")
}

test "a member isn't disabled while a question is held for them, even one that they've answered" {
  (turn, now) = (each(bos_turn, answered_turn), start + each(0h, 48h))
  var before = sample()
  put_turn(edit before, "q", turn)
  put_turn(edit before, "other", answered_turn)
  for ended_count in 0..=2 {
    rule = broken(before, "sam", db => {
      db.profiles.put("bo", Profile { name: "Bo", is_disabled: true })
      if ended_count >= 1 {
        put_turn(edit db, "other", Turn { ..answered_turn, ending: :member_left })
      }

      if ended_count == 2 {
        put_turn(edit db, "q", Turn { ..turn, ending: :member_left })
        if turn == bos_turn and now == turn.ends_at { miss_turn(edit db) }
      }
    }, now)

    if ended_count == 2 { expect rule == "" } else { expect rule.contains("no question held") }
  }
}

test "a second question waits for a member only once the first is saved as no longer waiting" {
  waiting = Question { ..asked_by("ann"), turn: bos_turn }
  firsts = [
    (waiting, false),
    (Question { ..waiting, turn: Turn { ..bos_turn, ends_at: start - 1h } }, false),
    (Question { ..waiting, subject_id: "wood" }, false),
    (Question { ..waiting, turn: Turn { ..bos_turn, member_id: "cy" } }, true),
    (Question { ..waiting, turn: Turn { ..bos_turn, ending: :timed_out } }, true),
    (Question { ..waiting, turn: answered_turn }, true),
    (Question { ..waiting, status: :withdrawn }, true),
  ]
  for (first, is_allowed) in firsts {
    var before = sample()
    before.questions.put("q", first)
    var after = copy before
    after.questions.put("new", waiting)
    expect one_question_at_a_time(before, after) == is_allowed
    expect one_question_at_a_time(State {}, after) == is_allowed  // as when a release starts
  }
}

// ## Breaks

test "nobody sets or ends another's break, though anyone may remove one that's over" {
  (rule, taken) = ("by its own member", each(Break.until_back, Break.until(start + 24h)))
  var before = sample()
  expect broken(before, "bo", db => db.breaks.put("bo", taken)) == ""
  other = each("cy", "sam", "")
  expect broken(before, other, db => db.breaks.put("bo", taken)).contains(rule)

  before.breaks.put("bo", taken)
  expect broken(before, "bo", db => db.breaks.remove("bo")) == ""
  expect broken(before, other, db => db.breaks.remove("bo"), start + 24h - 1ms).contains(rule)
  expect (broken(before, other, db => db.breaks.remove("bo"), start + 24h) == "")
    == (taken is :until(_))
}

test "a break with an end lasts 1 to 90 days" {
  for (length, is_allowed) in [(23h, false), (24h, true), (24h * 90, true), (24h * 91, false)] {
    rule = broken(sample(), "bo", db => db.breaks.put("bo", :until(start + length)))
    if is_allowed { expect rule == "" } else { expect rule.contains("1 to 90 days") }
  }
}

test "a break doesn't begin while a question is held for its member, even an answered one" {
  turn = each(bos_turn, answered_turn)
  var before = sample()
  put_turn(edit before, "q", turn)
  expect broken(before, "bo", db => db.breaks.put("bo", :until_back)).contains("on a break")
  rule = broken(before, "bo", db => {
    db.breaks.put("bo", :until_back)
    put_turn(edit db, "q", Turn { ..turn, ending: :passed })
  })

  expect rule == ""
}

test "a question isn't offered to a member on a break, or one whose break could come back" {
  var before = sample()
  before.lines.put("glass", ["bo"])
  before.breaks.put("bo", :until_back)
  expect broken(before, "ann", db => put_turn(edit db, "new", none)) == ""
  expect broken(before, "ann", db => put_turn(edit db, "new", bos_turn)).contains("next free")

  before.breaks.put("bo", :until(start))
  expect broken(before, "ann", db => put_turn(edit db, "new", bos_turn)).contains("on a break")
}

// ## Missed turns

fn time_out(edit db: State) {
  put_turn(edit db, "q", Turn { ..bos_turn, ending: :timed_out })
}

fn miss_turn(edit db: State) {
  time_out(edit db)
  db.first_misses.put("bo", "q")
}

fn pause_bo(edit db: State) {
  time_out(edit db)
  db.first_misses.remove("bo")
  db.breaks.put("bo", :after_misses)
}

test "a first miss is counted, and only a second starts a break" {
  (now, rule) = (start + 48h, "a missed turn is counted")
  var before = in_bos_turn()
  expect broken(before, "", db => time_out(edit db), now).contains(rule)
  expect broken(before, "ann", db => set_status(edit db, :withdrawn), now).contains(rule)
  expect broken(before, "", db => pause_bo(edit db), now).contains("by a second miss")

  before.first_misses.put("bo", "earlier")
  expect broken(before, "", db => pause_bo(edit db), now) == ""
  expect broken(before, "", db => miss_turn(edit db), now).contains(rule)
}

test "a turn that isn't idle isn't counted, and nobody else clears a count" {
  (now, rule) = (start + 48h, "only a missed turn adds")
  var before = in_bos_turn()
  expect broken(before, "", db => db.first_misses.put("cy", "q"), now).contains(rule)
  before.replies.put("r", each(judged(:sent_back), judged(:approved, author_id: "sam")))
  expect broken(before, "", db => time_out(edit db), now) == ""
  expect broken(before, "", db => miss_turn(edit db), now).contains(rule)

  before.first_misses.put("cy", "earlier")
  expect broken(before, "sam", db => db.first_misses.remove("cy")).contains(rule)
}

test "a reply, a pass or a break doesn't leave a miss counted" {
  rule = "a reply, a pass or a break clears it"
  var before = in_bos_turn()
  for id in ["bo", "cy"] { before.first_misses.put(id, "earlier") }
  expect broken(before, "bo", db => db.replies.put("r", written_by("bo"))).contains(rule)
  expect broken(before, "bo", db => put_turn(edit db, "q", Turn { ..bos_turn, ending: :passed }))
    .contains(rule)
  expect broken(before, "cy", db => db.breaks.put("cy", :until_back)).contains(rule)
}

// ## Times

test "nothing is dated earlier or later than the change that saves it" {
  now = start + each(-1ms, 0ms, 1ms)
  rules = [
    broken(sample(), "bo", db => db.replies.put("r", written_by("bo")), now),
    broken(sample(), "ann", db => db.additions.put(("q", "1"), Addition("More", start)), now),
    broken(with_reply(judged(none)), "sam", db => db.replies.put("r", judged(:approved)), now),
    broken(
      with_reply(judged(:approved)),
      "sam",
      db => db.replies.put("r", judged(:taken_down)),
      now,
    ),
    broken(with_reply(judged(:approved)), "ann", db => force_answer(edit db, ["ann"]), now),
  ]
  for rule in rules {
    if now == start { expect rule == "" } else { expect rule.contains("dated") }
  }

  asking = broken(sample(), "bo", db => db.questions.put("new", asked_by("bo")), now)
  expect (asking == "") == (now == start)
}

test "a reply or an acceptance isn't dated again later" {
  later = start + 1h
  var before = with_reply(judged(:approved))
  force_answer(edit before, ["ann"])
  rewritten = Reply { ..judged(:approved), written_at: later }
  expect broken(before, "sam", db => db.replies.put("r", rewritten), later)
    .contains("stays as it was written")

  again = Answer { reply_id: "r", helper_id: "bo", accepted_at: later }
  expect broken(before, "ann", db => set_status(edit db, :answered(again)), later)
    .contains("closed once")
}
