// Writing a reply, which then waits for a steward.
import server/backend { Tx }
import server/private_rows { Private }
import ./access
import ./daily_limits
import ./misses
import ./notices
import ./roles
import ./saved/reply { Reply, ReplyText }
import ./state { State }
import ./turns

// Returns the new reply's id.
export mutation send(edit db: State, edit tx: Tx, question_id: Text, text: ReplyText) -> Text {
  claim succeeds
    == (may_reply(old db, old tx, question_id)
      and daily_limits.has_room((old db).replied, old tx, 30))
  claim if succeeds {
    db.replies.row(result) is some(saved)
      and saved.question_id == question_id
      and saved.text == Private(tx.user_id, text)
  }

  access.enforce(access.reply_refusal(db, access.writer(tx), question_id))
  daily_limits.count_reply(edit db, access.writer(tx))
  member_id = copy tx.user_id
  turns.catch_up_member(edit db, edit tx, member_id)
  misses.clear(edit db, member_id)
  id = tx.new_id()
  db.replies.insert(id, Reply {
    question_id,
    author_id: tx.user_id,
    written_at: tx.now,
    text: Private(tx.user_id, text),
  })

  asker_id = access.find_question(db, question_id).asker_id
  notices.tell_stewards(edit tx, :needs_check, question_id, asker_id)
  id
}

spec fn may_reply(db: State, tx: Tx, question_id: Str) -> Bool {
  db.questions.row(question_id) is some(question)
    and question.status is :unanswered
    and question.asker_id != tx.user_id
    and (if question.turn is some(turn) and turn.ending is none and tx.now < turn.ends_at {
      turn.member_id == tx.user_id or roles.is_steward(tx.role)
    })
    and not (any id: Text {
      db.replies.row(id) is some(reply)
        and reply.question_id == question_id
        and reply.author_id == tx.user_id
        and reply.review is none
    })
}

// This is how a reply is edited. The new words get a new id, so a steward who has the old ones on
// their screen can't approve the new ones unread.
export mutation take_back(edit db: State, edit tx: Tx, id: Text) {
  reply = access.find_reply(db, id)
  access.enforce(access.take_back_refusal(access.writer(tx), reply))
  turns.catch_up_question(edit db, edit tx, reply.question_id)
  db.replies.remove(id)
}
