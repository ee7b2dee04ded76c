// Emails that tell a member when the board needs them. A turn would otherwise run out unseen.
//
// None of them quotes a reply or an addition, since an email can't be taken down.
import error
import json { Json }
import smtp
import tasks
import server/jobs
import server/mail
import server/saved_state { Tx }
import ./account_mail
import ./help
import ./mail_settings { Mailer }
import ./reminders
import ./roles
import ./state { database, State }

pub table Kind     | subject: Str                                         | body: Str {
  your_turn        | "It's your turn to answer"                           | "You have two days to try this question, or you can pass."
  needs_check      | "A reply needs a safety check"                       | "The asker can't see it until a steward approves it."
  approved         | "Your question has a reply"                          | "A steward has checked it for safety. If it helps, accept it."
  another_reply    | "Your question has another reply"                    | "A steward has checked it for safety."
  sent_back        | "Your reply was sent back"                           | "A steward has left you a note about what to change."
  accepted         | "Your answer was accepted"                           | "Thank you for passing it on."
  taken_down       | "Don't follow a reply that you were given"           | "A steward has found it unsafe, and left a warning."
  yours_unsafe     | "A reply of yours was taken down"                    | "A steward has found it unsafe, and left a warning. Don't use or teach that advice."
  open_to_all      | "A question is open to everyone"                     | "It has no approved reply yet. If you can help, please do."
  one_day_left     | "One day left on your turn"                          | "You can still reply, or pass so that someone else can."
  paused           | "We've paused your turns"                            | "You've missed two turns, so questions now skip you, and you keep your places in line. To return, open the board and press \"I'm back\"."
  question_changed | "A question has changed since its reply was checked" | "The asker has added to it. Please read that, and take down any reply that it makes unsafe."
  addition_unsafe  | "An addition of yours was taken down"                | "A steward has found it unsafe, and left a warning. Don't use or teach that advice."
}

// Nothing that a member sets, or that's done to their account, stops a warning.
fn Kind.is_warning(self) -> Bool { self is :taken_down | :yours_unsafe | :addition_unsafe }

// These would read as an all-clear if they came after a warning about the same reply.
fn Kind.speaks_well(self) -> Bool { self is :approved | :another_reply | :accepted }

Kind is Json { is_saved = true }

// `reply_id` is the reply that it speaks well of. Earlier releases didn't save it.
data Notice { kind: Kind, member_id: Text, question_id: Text, reply_id: Text? = none }
Notice is Json { is_saved = true }

data Notices {}

Notices is jobs.Queue {
  name = "notices"
  Value = Notice
}

// Other mail is given up after three days, but a warning about unsafe advice never goes stale.
data Warnings {}

Warnings is jobs.Queue {
  name = "warnings"
  Value = Notice
}

// ## Queuing

pub fn tell(edit tx: Tx, member_id: Str, kind: Kind, question_id: Str, reply_id: Text? = none) {
  proved require kind.speaks_well() == (reply_id is not none)

  notice = Notice { kind, member_id, question_id, reply_id }
  if kind.is_warning() {
    Warnings {}.add(edit tx, member_id, notice)
  } else {
    Notices {}.add(edit tx, member_id, notice)
  }
}

pub fn steward_ids(tx: Tx) -> List<Text> {
  tx.members.list().items.filter(member => roles.is_steward(member.role)).map(member => member.id)
}

// This leaves out the asker, who may not check the replies, and the caller, who knows about it.
pub fn tell_stewards(edit tx: Tx, kind: Kind, question_id: Str, asker_id: Str) {
  proved require not kind.speaks_well()

  for id in steward_ids(tx) {
    if id != asker_id and id != tx.user_id { tell(edit tx, id, kind, question_id) }
  }
}

// ## Sending

// Sends them until the server stops. account_mail.stet logs what's wrong with the settings.
pub fn send_queued() {
  (mailer, site_url) = account_mail.read_settings() catch _ { return }
  Notices {}.run_calls(database, :one_peer, job => {
    // A relay can hang for a minute. If this stops a try, the next one drops the mail.
    tasks.cancel_when(() => send(mailer, site_url, job), () => wait_for_take_down(job))
  })
}

// Only an all-clear is worth stopping a try for, so for other mail this waits until the try ends.
fn wait_for_take_down(job: jobs.Job<Notice>) {
  while not job.value.kind.speaks_well()
      or is_still_true(database.state(), job.value, job.added_at, Clock.now()) {
    if Timer.sleep(100ms) is not :woke { return }  // The try has ended.
  }
}

pub fn send_warnings() {
  (mailer, site_url) = account_mail.read_settings() catch _ { return }
  options = jobs.Options { give_up: :not_ever }
  Warnings {}.run_calls(database, :one_peer, job => send(mailer, site_url, job), options: options)
}

// This is one try, which may come days after the mail was queued.
fn send(mailer: Mailer, site_url: Href, job: jobs.Job<Notice>) {
  claim before mail.try_send(_, _) { last is_still_true(_, job.value, _, _) returned true }

  address = recipient_address(job.value) else return
  if not is_still_true(database.state(), job.value, job.added_at, Clock.now()) { return }
  message = written(mailer, site_url, job.value, address) else return
  with mail.Transport = mailer.relay {
    jobs.require_sent(mail.try_send(job.idempotency_key, message))
  }
}

// Returns none if its member isn't to be sent this kind of mail.
fn recipient_address(notice: Notice) -> Text? {
  member = try database.members().get(notice.member_id)
  wants_mail = database.state().profiles.get(notice.member_id)?.wants_mail == true
  takes_mail = wants_mail and not member.disabled and not member.invited
  if takes_mail or notice.kind.is_warning() { member.name } else { none }
}

fn written(mailer: Mailer, site_url: Href, notice: Notice, to: Str) -> smtp.Mail? {
  Notice { kind, question_id, .. } = notice
  title = try database.state().questions.get(question_id)?.title
  address = smtp.Address.parse_international(to) else fail jobs.give_up(error.other("bad address"))
  link: Href = "{site_url}/questions/{question_id}"
  smtp.Mail {
    sender: smtp.Mailbox { name: "Your Turn to Answer", address: mailer.sender },
    to: [smtp.Mailbox { name: "", address }],
    subject: kind.subject,
    text: "{kind.subject}:\n\n{title}\n{link}\n\n{kind.body}\n",
  }
}

// ## Mail that's no longer true

// Mail that this refuses is dropped. Any kind that it doesn't look at is sent however late it is.
fn is_still_true(db: State, notice: Notice, queued_at: Moment, now: Moment) -> Bool {
  claim match notice.kind {
    :approved | :another_reply | :accepted => if notice.reply_id is some(id) {
      result == (db.replies.row(id)?.review?.verdict == :approved)
    }
    :one_day_left => result
      == (db.questions.row(notice.question_id)?.turn is some(turn)
        and now < turn.ends_at
        and help.has_idle_turn(db, notice.question_id))
    else => result
  }

  match notice.kind {
    :one_day_left => reminders.is_wanted(db, notice.question_id, now)
    kind if kind.speaks_well() => {
      id = notice.reply_id else guess_reply_id(db, notice, queued_at) else return false
      db.replies.get(id)?.review?.verdict == :approved
    }
    else => true
  }
}

// Earlier releases queued mail with no `reply_id`, in the change that accepted or approved its
// reply. A take-down replaces the time of an approval, so such a reply may not be found.
fn guess_reply_id(db: State, notice: Notice, queued_at: Moment) -> Text? {
  if notice.kind is :accepted {
    return db.questions.get(notice.question_id)?.answer()?.reply_id
  }

  standing = db.replies.all_with_key(it => it.approved, notice.question_id).to_list()
  standing.first_where(((_, reply)) => reply.review?.at == queued_at).map(((id, _)) => id)
}
