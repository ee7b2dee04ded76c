// A question with its replies, as one member may see them.
import server/backend { Now, User }
import ./access { Caller }
import ./board { Listing, Member }
import ./saved/question { Question }
import ./saved/reply { Reply, Verdict }
import ./saved/turn { Ending }
import ./state { State }

pub data ShownTurn { member: Member, has_answered: Bool, ending: Ending? }
pub data ShownReview { verdict: Verdict, steward: Member, note: Text }

// `text` is none if the reply has been taken down, and the reader may only know why.
pub data ShownReply {
  key id: Text,
  author: Member,
  written_at: Moment,
  text: Text?,
  review: ShownReview?,
  is_accepted: Bool,
  may_accept: Bool,
  may_take_back: Bool,
  may_check: Bool,
  may_take_down: Bool,
}

// `reply_refusal` says why the reader can't reply, and is none if they can.
pub data Thread {
  listing: Listing,
  details: Text,
  turn: ShownTurn?,
  replies: List<ShownReply>,
  reply_refusal: Text?,
  may_pass: Bool,
  may_withdraw: Bool,
}

export query one(user: User, now: Now, db: State, id: Text) -> Thread {
  thread(db, access.reader(user, now), id)
}

pub fn thread(db: State, caller: Caller, id: Str) -> Thread {
  question = access.find_question(db, id)
  var replies = List<ShownReply>()
  for row in db.replies.all_with_key(it => it.question, id) {
    shown = shown_reply(db, caller, question, row.key(), row.value()) else continue
    replies.push(shown)
  }

  Thread {
    listing: board.listing(db, caller, id, question),
    details: question.details,
    turn: question.turn.map(turn => ShownTurn {
      member: board.member(db, caller, turn.member_id),
      has_answered: turn.has_answered,
      ending: turn.ending,
    }),
    replies,
    reply_refusal: access.reply_refusal(db, caller, id).map(reason => Text(reason)),
    may_pass: access.pass_refusal(caller, question) is none,
    may_withdraw: access.withdraw_refusal(caller, question) is none,
  }
}

fn shown_reply(
  db: State,
  caller: Caller,
  question: Question,
  id: Str,
  reply: Reply,
) -> ShownReply? {
  words = try access.read_reply(db, caller, reply)
  ShownReply {
    id,
    author: board.member(db, caller, reply.author_id),
    written_at: reply.written_at,
    text: words.text,
    review: reply.review.map(review => ShownReview {
      verdict: review.verdict,
      steward: board.member(db, caller, review.steward_id),
      note: words.note,
    }),
    is_accepted: question.status is :answered(answer) and answer.reply_id == id,
    may_accept: access.accept_refusal(caller, question, reply) is none,
    may_take_back: access.take_back_refusal(caller, reply) is none,
    may_check: access.verdict_refusal(caller, question, reply, :approved) is none,
    may_take_down: access.verdict_refusal(caller, question, reply, :taken_down) is none,
  }
}
