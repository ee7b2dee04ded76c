// A question with its replies, as one member may see them.
import server/backend { Now, User }
import ./access { Caller }
import ./board { Listing, Member }
import ./follow_ups
import ./roles
import ./saved/question { Question }
import ./saved/reply { Reply, Verdict }
import ./saved/turn { Ending }
import ./showing
import ./state { State }

pub data ShownTurn { member: Member, ending: Ending? }
pub data ShownReview { verdict: Verdict, steward: Member, at: Moment, note: Text }

// `text` is none if the addition has been taken down, and the reader may only know why.
pub data ShownAddition {
  key id: Text,
  text: Text?,
  at: Moment,
  take_down: ShownReview?,
  may_take_down: Bool,
}

// `text` is none if the reply has been taken down, and the reader may only know why.
// `is_outgrown` says that the asker has added to the question since it was approved.
pub data ShownReply {
  key id: Text,
  author: Member,
  written_at: Moment,
  text: Text?,
  review: ShownReview?,
  is_outgrown: Bool,
  is_accepted: Bool,
  may_accept: Bool,
  may_take_back: Bool,
  may_check: Bool,
  may_take_down: Bool,
}

// The answer that put the reader in line, which they're shown again when their turn comes.
pub data Refresher {
  question_id: Text,
  title: Text,
  helper: Member,
  text: Text,
  note: Text,
  is_outgrown: Bool,
}

// `reply_refusal` says why the reader can't reply, and is none if they can. `follow_ups` and
// `may_follow_up` are about additions, and keep the names that open pages know them by.
pub data Thread {
  listing: Listing,
  details: Text,
  follow_ups: List<ShownAddition>,
  turn: ShownTurn?,
  replies: List<ShownReply>,
  reply_refusal: Text?,
  refresher: Refresher?,
  may_follow_up: Bool,
  may_pass: Bool,
  may_withdraw: Bool,
}

export query one(user: User, now: Now, db: State, id: Text) -> Thread {
  claim if succeeds {
    showing.is_fit_for(db, user.id, roles.is_steward(user.role), result)
  }

  thread(db, access.reader(user, now), id)
}

pub fn thread(db: State, caller: Caller, id: Str) -> Thread {
  claim if succeeds {
    result.listing.id == id and showing.is_fit_for(db, caller.id, caller.is_steward, result)
  }

  question = access.find_question(db, id)
  may_pass = access.pass_refusal(caller, question) is none
  Thread {
    listing: board.listing(db, caller, id, question),
    details: question.details,
    follow_ups: shown_additions(db, caller, id, question),
    turn: question.turn.map(turn => ShownTurn {
      member: board.member(db, caller, turn.member_id),
      ending: turn.ending,
    }),
    replies: shown_replies(db, caller, id, question),
    reply_refusal: access.reply_refusal(db, caller, id).map(reason => Text(reason)),
    refresher: if may_pass { refresher(db, caller, question.subject_id) } else { none },
    may_follow_up: access.addition_refusal(db, caller, id) is none,
    may_pass,
    may_withdraw: access.withdraw_refusal(caller, question) is none,
  }
}

fn shown_additions(db: State, caller: Caller, id: Str, question: Question) -> List<ShownAddition> {
  claim if db.questions.row(id) == question {
    showing.are_right_additions(db, caller.id, caller.is_steward, id, result)
  }

  db.additions.all().under(id).to_list().map(((key, added)) => ShownAddition {
    id: key.1,
    text: access.read_addition(caller, question, added),
    at: added.at,
    take_down: added.take_down.map(it => ShownReview {
      verdict: :taken_down,
      steward: board.member(db, caller, it.steward_id),
      at: it.at,
      note: it.reason,
    }),
    may_take_down: access.addition_take_down_refusal(caller, added) is none,
  })
}

fn shown_replies(db: State, caller: Caller, id: Str, question: Question) -> List<ShownReply> {
  claim showing.are_right_replies(db, caller.id, caller.is_steward, id, result)

  saved = db.replies.all_with_key(it => it.question, id).to_list()
  saved.filter_map(((reply_id, reply)) => shown_reply(db, caller, question, reply_id, reply))
}

fn shown_reply(
  db: State,
  caller: Caller,
  question: Question,
  id: Str,
  reply: Reply,
) -> ShownReply? {
  words = try access.read_reply(db, caller, reply)
  ShownReply {
    id,
    author: board.member(db, caller, reply.author_id),
    written_at: reply.written_at,
    text: words.text,
    review: reply.review.map(review => ShownReview {
      verdict: review.verdict,
      steward: board.member(db, caller, review.steward_id),
      at: review.at,
      note: words.note,
    }),
    is_outgrown: follow_ups.have_outgrown(db, reply),
    is_accepted: question.answer()?.reply_id == id,
    may_accept: access.accept_refusal(caller, question, reply) is none,
    may_take_back: access.take_back_refusal(caller, reply) is none,
    may_check: access.verdict_refusal(caller, question, reply, :approved) is none,
    may_take_down: access.verdict_refusal(caller, question, reply, :taken_down) is none,
  }
}

fn refresher(db: State, caller: Caller, subject_id: Str) -> Refresher? {
  answered = db.questions.all_with_key(it => it.answered, subject_id).values()
  accepted = answered.filter(it => it.asker_id == caller.id).filter_map(it => it.answer())
  latest = try accepted.max_by(answer => answer.accepted_at)
  reply = access.find_reply(db, latest.reply_id)
  words = try access.read_reply(db, caller, reply)
  Refresher {
    question_id: reply.question_id,
    title: access.find_question(db, reply.question_id).title,
    helper: board.member(db, caller, reply.author_id),
    text: try words.text,
    note: words.note,
    is_outgrown: follow_ups.have_outgrown(db, reply),
  }
}
