// Writing a reply, which then waits for a steward.
import server/backend { Tx }
import server/private_rows { Private }
import ./access
import ./notices
import ./saved/reply { Reply, ReplyText }
import ./state { State }

// Returns the new reply's id.
export mutation send(edit db: State, edit tx: Tx, question_id: Text, text: ReplyText) -> Text {
  access.enforce(access.reply_refusal(db, access.writer(tx), question_id))
  id = tx.new_id()
  db.replies.insert(id, Reply {
    question_id,
    author_id: tx.user_id,
    written_at: tx.now,
    text: Private(tx.user_id, text),
  })

  notices.tell_stewards(edit tx, question_id, access.find_question(db, question_id).asker_id)
  id
}

// This is how a reply is edited. The new words get a new id, so a steward who has the old ones on
// their screen can't approve the new ones unread.
export mutation take_back(edit db: State, edit tx: Tx, id: Text) {
  access.enforce(access.take_back_refusal(access.writer(tx), access.find_reply(db, id)))
  db.replies.remove(id)
}
