// The stewards' safety check, which every reply has to pass.
import calls
import server/backend { Staff, Tx }
import server/private_rows { Private }
import ./access
import ./saved/reply { Note, Review, Verdict }
import ./state { State }

export mutation decide(
  _: Staff,
  edit db: State,
  edit tx: Tx,
  id: Text,
  verdict: Verdict,
  note: Note,
) {
  var reply = access.find_reply(db, id)
  var question = access.find_question(db, reply.question_id)
  access.enforce(access.verdict_refusal(access.writer(tx), question, reply, verdict))
  if verdict is not :approved and note.is_blank() {
    fail calls.invalid("Say what's wrong with it, so that it can be put right.", field: "note")
  }

  reply.review = Review {
    verdict,
    steward_id: tx.user_id,
    at: tx.now,
    note: Private(reply.author_id, note),
  }

  if verdict is :approved
      and edit question.turn is some(turn)
      and turn.member_id == reply.author_id {
    turn.has_answered = true
  }

  db.questions.put(reply.question_id, question)
  db.replies.put(id, reply)
}
