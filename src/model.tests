// Plays random days at the makerspace on the real server and on a plain model, and compares them.
// The model is written from NOTES.md. It has no lines and no flags, and works each answer out from
// what has happened, so don't let it share code with the server.
import calls
import random
import server/scenarios { Checkpoint, TestClient, checkpoint, kill, start, wait }
import ./account { signed_in }
import ./board { Filter, Search }
import ./breaks
import ./emails { Email, kind_of, recipient }
import ./follow_ups
import ./inbox
import ./knowledge
import ./main { play }
import ./people { invited }
import ./questions
import ./replies
import ./saved/question { AdditionText }
import ./saved/reply { ReplyText, Verdict }
import ./saved/turn_break { Days }
import ./scenes { ask, deciding, refusal, subject_id }
import ./threads
import ./turns

// A member or a subject is a position in one of these.
const names: List<Text> = ["sam", "ann", "bo", "cy"]
const subject_names: List<Text> = ["Focusing", "Engraving glass"]
const steward = 0
const title = "how do i focus?"

// `step` says when something happened, by counting the steps before it.
data Written { id: Text, author: Int, step: Int, verdict: Verdict? = none }
data Added { text: Text, is_taken_down: Bool = false }
data Help { helper: Int, written_step: Int, step: Int }

data Asked {
  id: Text,
  asker: Int,
  subject: Int,
  holder: Int?,
  hours_old: Int = 0,
  additions: List<Added> = [],
  replies: List<Written> = [],
  help: Help? = none,
  is_closed: Bool = false,
}

fn Asked.waits_for(self, member: Int) -> Bool {
  @holder == member
    and not @replies.any(it => it.author == member and it.verdict is some(:approved | :taken_down))
}

fn Asked.needs_help(self) -> Bool {
  not @is_closed and not @replies.any(it => it.verdict == :approved)
}

fn Asked.is_idle(self) -> Bool {
  @needs_help() and not @replies.any(it => @holder == it.author)
}

fn Asked.close(edit self) {
  @is_closed = true
  @holder = none
}

fn Asked.is_withdrawn(self) -> Bool { @is_closed and @help is none }

fn Written.text(self) -> Text { "reply {@step}" }

fn Asked.readable_by(self, member: Int) -> List<Written> {
  @replies.filter(it => {
    it.verdict == :approved or (member != @asker and (member == steward or member == it.author))
  })
}

fn Asked.additions_for(self, member: Int) -> List<Text> {
  @additions
    .filter(it => not it.is_taken_down or member == @asker or member == steward)
    .map(it => it.text)
}

// `asked` and `replied` have the hour of each post that was saved. `back_at` is the hour at which
// their break ends.
data Person {
  id: Text,
  client: TestClient,
  is_disabled: Bool = false,
  asked: List<Int> = [],
  replied: List<Int> = [],
  back_at: Int = 0,
  misses: Int = 0,
}

const no_end = Int.max_value()

data Mail { email: Email, to: Text, at: Int }

// `mail` has the reminders, pauses, calls for help and emails about additions that this step
// should send.
data Model {
  people: List<Person>,
  questions: List<Asked> = [],
  mail: List<Mail> = [],
  step: Int = 0,
  hour: Int = 0,
}

fn Model.has_room(self, who: Int, hours: [Int], most: Int) -> Bool {
  who == steward or hours.count(hour => @hour - hour < 24) < most
}

fn Model.is_on_break(self, who: Int) -> Bool { @hour < @people[who].back_at }

// Returns a subject's answered questions, in the order that they were answered.
fn Model.answered(self, subject: Int) -> List<Asked> {
  found = @questions.filter(it => it.subject == subject and it.help is not none)
  found.sorted_by(it => it.help?.step else 0)
}

// Opens a question to everyone. There are too few members for anyone to be sixth in line.
fn Model.open(edit self, at: Int) {
  question = copy @questions[at]
  @questions[at].holder = none
  if not question.needs_help() { return }
  for who, name in names {
    is_near = who == steward or @answered(question.subject).any(it => it.asker == who)
    is_away = @people[who].is_disabled or @is_on_break(who)
    if is_near and not is_away and who != question.asker and question.holder != who {
      @mail.push(Mail { email: :call_for_help, to: name, at })
    }
  }

  // The admin is a steward too, and takes no other part.
  @mail.push(Mail { email: :call_for_help, to: "admin", at })
}

fn Model.open_all_held_for(edit self, who: Int) {
  for at in 0..@questions.size {
    if @questions[at].holder == who { @open(at) }
  }
}

// ## Steps
// Each is tried on the server, which has to allow it just when the model does.

fn Model.allows(self, who: Int, call: calls.ExportCall<()>, expected: Bool) -> Bool {
  expect (refusal(@people[who].client, call) == "") == expected
  expected
}

fn Model.ask_about(edit self, who: Int, subject: Int) {
  holder = @answered(subject).map(it => it.asker).last_where(member => {
    member != who
      and not @people[member].is_disabled
      and not @is_on_break(member)
      and not @questions.any(it => it.waits_for(member))
  })

  id = ask(@people[who].client, title, on: subject_names[subject]) catch _ { "" }
  is_allowed = @has_room(who, @people[who].asked, 10)
  expect (id != "") == is_allowed
  if not is_allowed { return }
  @people[who].asked.push(@hour)
  @questions.push(Asked { id, asker: who, subject, holder })
  if holder is none { @open(@questions.size - 1) }
}

fn Model.add_to(edit self, who: Int, at: Int) {
  question = @questions[at]
  text = AdditionText.of("added {@step}") else panic("it's short")
  is_allowed = who == question.asker and not question.is_closed and question.additions.size < 10
  if not @allows(who, Server.follow_ups.add(question.id, text), is_allowed) { return }
  if question.replies.any(it => it.verdict == :approved) {
    @mail.push(Mail { email: :question_changed, to: "admin", at })
    if who != steward {
      @mail.push(Mail { email: :question_changed, to: names[steward], at })
    }
  }

  @questions[at].additions.push(Added { text })
}

fn Model.take_addition_down(edit self, who: Int, at: Int, pick: Int) {
  question = copy @questions[at]
  if question.additions.is_empty() { return }
  nth = pick % question.additions.size
  id = @people[who].client.send(Server.threads.one(question.id)).follow_ups[nth].id
  is_allowed = who == steward and not question.additions[nth].is_taken_down
  if @allows(who, Server.follow_ups.take_down(question.id, id, "Careful"), is_allowed) {
    @questions[at].additions[nth].is_taken_down = true
    if who != question.asker {
      @mail.push(Mail { email: :addition_unsafe, to: names[question.asker], at })
    }
  }
}

fn Model.reply(edit self, who: Int, at: Int) {
  question = @questions[at]
  text = ReplyText.of("reply {@step}") else panic("it's short")
  id = @people[who].client.send(Server.replies.send(question.id, text)) catch _ { "" }
  is_allowed = not question.is_closed
    and who != question.asker
    and (question.holder is none or question.holder == who or who == steward)
    and not question.replies.any(it => it.author == who and it.verdict is none)
    and @has_room(who, @people[who].replied, 30)
  expect (id != "") == is_allowed
  if is_allowed {
    @people[who].replied.push(@hour)
    @people[who].misses = 0
    @questions[at].replies.push(Written { id, author: who, step: @step })
  }
}

fn Model.decide(edit self, who: Int, at: Int, nth: Int, verdict: Verdict) {
  question = @questions[at]
  reply = question.replies.get(nth) else return
  is_due = if verdict is :taken_down {
    reply.verdict == :approved
  } else {
    reply.verdict is none and not question.is_withdrawn()
  }

  if @allows(
    who,
    deciding(reply.id, verdict, "Careful", additions_seen: question.additions.size),
    is_due and who == steward and who != question.asker,
  ) {
    @questions[at].replies[nth].verdict = verdict
  }
}

fn Model.take_back(edit self, who: Int, at: Int, nth: Int) {
  reply = @questions[at].replies.get(nth) else return
  if @allows(
    who,
    Server.replies.take_back(reply.id),
    who == reply.author and reply.verdict is none,
  ) {
    @questions[at].replies.remove(nth)
  }
}

fn Model.accept(edit self, who: Int, at: Int, nth: Int) {
  question = @questions[at]
  reply = question.replies.get(nth) else return
  is_allowed = who == question.asker and not question.is_closed and reply.verdict == :approved
  if @allows(who, Server.questions.accept(reply.id), is_allowed) {
    @questions[at].help = Help { helper: reply.author, written_step: reply.step, step: @step }
    @questions[at].close()
  }
}

fn Model.pass(edit self, who: Int, at: Int) {
  if @allows(who, Server.turns.pass(@questions[at].id), @questions[at].holder == who) {
    @open(at)
    @people[who].misses = 0
  }
}

fn Model.withdraw(edit self, who: Int, at: Int) {
  question = @questions[at]
  is_allowed = not question.is_closed and (who == question.asker or who == steward)
  if @allows(who, Server.questions.withdraw(question.id), is_allowed) { @questions[at].close() }
}

fn Model.set_disabled(edit self, who: Int, is_disabled: Bool) {
  if not @allows(
    steward,
    Server.people.set_disabled(@people[who].id, is_disabled),
    who != steward,
  ) {
    return
  }

  @people[who].is_disabled = is_disabled
  if not is_disabled { @people[who].client = signed_in(names[who]) }
  if is_disabled { @open_all_held_for(who) }
}

fn Model.take_break(edit self, who: Int, days: Days?, may_pass: Bool) {
  is_started = may_pass or not @questions.any(it => it.holder == who)
  expect (@people[who].client.send(Server.breaks.begin(days, may_pass)) == :started) == is_started
  if not is_started { return }
  @people[who].back_at = if days is some(count) { @hour + 24 * count } else { no_end }
  @people[who].misses = 0
  @open_all_held_for(who)
}

fn Model.come_back(edit self, who: Int) {
  @people[who].client.send(Server.breaks.end())
  @people[who].back_at = 0
}

fn Model.sleep(edit self) {
  // Turns run out in a sleep's last minutes, so the clock mustn't jump then. To the server a jump
  // is a stop, after which it judges all the calls for help together.
  wait(16h - 10m, jumps: 4)
  wait(10m)
  @hour += 16
  for who, edit person in @people {
    // A session would run out after 30 days.
    if not person.is_disabled and @hour % 240 == 0 { person.client = signed_in(names[who]) }
  }

  for at in 0..@questions.size {
    @questions[at].hours_old += 16
    question = copy @questions[at]
    holder = question.holder else continue
    if question.hours_old == 32 and question.is_idle() {
      @mail.push(Mail { email: :reminder, to: names[holder], at })
    }

    if question.hours_old < 48 { continue }
    @open(at)
    edit person = @people[holder]
    if question.is_idle() { person.misses += 1 }
    if person.misses == 2 {
      (person.misses, person.back_at) = (0, no_end)
      @mail.push(Mail { email: :pause, to: names[holder], at })
    }
  }
}

// Most steps are about a recent question, and many are by the member whose move it is. Otherwise
// few questions would ever be answered.
fn Model.take_step(edit self, edit dice: random.Rng) {
  @step += 1
  anyone = dice.below(names.size)
  if @people[anyone].is_disabled { return @set_disabled(anyone, false) }
  if @questions.is_empty() or dice.below(6) == 0 { return @ask_about(anyone, dice.below(3) / 2) }

  at = max(0, @questions.size - 1 - dice.below(3))
  nth = max(0, @questions[at].replies.size - 1 - dice.below(4) / 3)
  asker = @or_if_disabled(@questions[at].asker, anyone)
  holder = @or_if_disabled(@questions[at].holder else anyone, anyone)
  match dice.below(35) {
    0..=2 => @reply(anyone, at)
    3..=6 => {
      @reply(holder, at)
      newest = @questions[at].replies.size - 1
      @decide(steward, at, newest, :approved)
      if dice.below(2) == 0 { @accept(asker, at, newest) }
    }
    7 => @reply(holder, at)
    8..=10 => @decide(steward, at, nth, Verdict.all[dice.below(3)])
    11 => @decide(anyone, at, nth, :approved)
    12..=15 => @accept(asker, at, nth)
    16 => @accept(anyone, at, nth)
    17 => @take_back(anyone, at, nth)
    18 => @pass([holder, anyone][dice.below(2)], at)
    19 => @withdraw(anyone, at)
    20 => @set_disabled(holder, true)
    21..=22 => @sleep()
    // Breaks last 1 or 3 days, so that none ends at the same hour as a turn.
    23 => @take_break(holder, Days.of([0, 1, 3][dice.below(3)]), dice.below(3) > 0)
    24..=26 => @come_back(anyone)
    27..=28 => {
      @ask_about(anyone, 0)
      for _ in 0..3 { @sleep() }
    }
    29..=30 => @add_to([asker, anyone][dice.below(2)], at)
    31..=33 => {
      @add_to(asker, at)
      @take_addition_down([steward, steward, anyone][dice.below(3)], at, dice.below(10))
    }
    else => {
      kill()
      start([])
    }
  }

  @compare_question(at)

  // Digits match parts of the numbers in replies and additions. Only a steward's note has
  // "careful".
  choices: List<Text> = ["focus", "reply", "reply", "added", "careful", "{@step % 10}", "1"]
  @compare_search(List.filled_by(dice.below(4), _ => copy choices[dice.below(choices.size)]))
}

fn Model.or_if_disabled(self, member: Int, other: Int) -> Int {
  if @people[member].is_disabled { other } else { member }
}

// ## What members are shown

fn Model.compare_question(self, at: Int) {
  question = @questions[at]
  stage = @people[steward].client.send(Server.threads.one(question.id)).listing.stage
  holder: Text? = if stage is :turn(member, _) { member.name } else { none }
  expect holder == question.holder.map(it => names[it])
  expect (stage is :answered(_) | :withdrawn) == question.is_closed
  for who, person in @people {
    if person.is_disabled { continue }
    thread = person.client.send(Server.threads.one(question.id))
    expect thread.replies.filter_map(it => it.text)
      == question.readable_by(who).map(it => it.text())
    expect thread.follow_ups.filter_map(it => it.text) == question.additions_for(who)
    expect (person.client.send(Server.breaks.mine()) is not none) == @is_on_break(who)
    waiting = @questions.filter(it => it.waits_for(who)).map(it => it.id)
    expect waiting.size <= 1
      and person.client.send(Server.inbox.mine()).turn?.listing.id == waiting.first()
  }
}

// A row is its question, and the author of the reply that it was found in.
fn Model.compare_search(self, words: [Text]) {
  search = Search.of(words.join(" ")) else panic("it's short")
  for who, person in @people {
    if person.is_disabled { continue }
    expected = @questions.reversed().filter(it => not it.is_withdrawn()).filter_map(question => {
      asked = "{title} {question.additions_for(who).join(" ")}"
      lacking = words.filter(word => not asked.contains(word))
      shown = question.readable_by(who)
      if not lacking.all(word => shown.any(it => it.text().contains(word))) { return none }
      oldest = shown.first_where(it => lacking.any(word => it.text().contains(word)))
      some((question.id, oldest.map(it => names[it.author])))
    })

    listed = person.client.send(Server.board.list(Filter { search }, "")).questions
    expect listed.map(it => (it.id, it.found_in_reply_by?.name))
      == expected[..min(25, expected.size)]
  }
}

fn Model.compare_mail(edit self, since: Checkpoint) {
  wait(2s)
  sent = since.outgoing_calls("MAIL").filter_map(it => {
    email = try kind_of(it)
    if email is not :reminder | :pause | :call_for_help | :addition_unsafe | :question_changed {
      return none
    }

    at = @questions.find_where(question => it.body.contains(question.id)) else panic("no link")
    some((email.name, recipient(it), Int(at)))
  })

  expect sent.sorted() == @mail.map(it => (it.email.name, it.to, it.at)).sorted()
  @mail.clear()
}

// An arrow is its helper, its learner, its question, and the question that it follows from.
fn Model.compare_diagram(self, subject: Int) {
  answered = @answered(subject)
  expected = answered.filter_map(question => {
    help = try question.help
    earlier = answered.last_where(
      it => it.asker == help.helper and (it.help?.step else 0) < help.written_step
    )
    some((names[help.helper], names[question.asker], question.id, earlier?.id))
  })

  client = @people[steward].client
  stops = client.send(Server.knowledge.travels(subject_id(client, subject_names[subject]))).stops
  drawn = stops.filter_map(stop => {
    arrival = try stop.arrival
    from = stops[arrival.from]
    some(
      (
        from.member.name,
        stop.member.name,
        arrival.lesson.question_id,
        from.arrival?.lesson.question_id,
      )
    )
  })

  expect drawn == expected
}

test "the server agrees with a plain model of the rules" (seed: u32) with scenarios {
  set_time_limit(5m)
  play(() => {
    var model = Model { people: [] }, dice = random.new(seed)
    for who, name in names {
      (client, id) = invited(name, if who == steward { :steward } else { :member })
      model.people.push(Person { id, client })
    }

    for _ in 0..160 {
      since = checkpoint()
      model.take_step(edit dice)
      model.compare_mail(since)
    }

    for at in 0..model.questions.size { model.compare_question(at) }
    for subject in 0..subject_names.size { model.compare_diagram(subject) }
  })
}
