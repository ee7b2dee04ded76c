// Asking a question, and what can then be done with it.
import calls
import server/backend { Tx }
import ./access
import ./breaks
import ./daily_limits
import ./help
import ./lines
import ./notices
import ./saved/question { Answer, Details, Question, Title }
import ./saved/turn { Turn, turn_length }
import ./state { State }
import ./turns

// Returns the new question's id.
export mutation ask(
  edit db: State,
  edit tx: Tx,
  subject_id: Text,
  title: Title,
  details: Details,
) -> Text {
  claim succeeds
    == ((old db).subjects.row(subject_id)?.is_retired == false
      and daily_limits.has_room((old db).asked, old tx, 10))
  claim if succeeds {
    db.questions.row(result) is some(saved)
      and saved.subject_id == subject_id
      and saved.title == title
      and saved.details == details
  }

  if access.find_subject(db, subject_id).is_retired {
    fail calls.invalid("That subject has been retired. Choose another.")
  }

  daily_limits.count_question(edit db, access.writer(tx))
  turn = lines.next_in_line(db, subject_id, tx.user_id, tx.now)
    .map(member_id => Turn { member_id, ends_at: tx.now + turn_length })
  if turn is some(offered) {
    turns.catch_up_member(edit db, edit tx, offered.member_id)
    breaks.remove_if_over(edit db, edit tx, offered.member_id)
  }

  prove if (old db).is_valid() and turn is some(offered) {
    every other_id: Text {
      if db.questions.row(other_id) is some(other) { other.awaited_as_saved() != offered.member_id }
    }
  }

  id = tx.new_id()
  asked = Question { asker_id: tx.user_id, subject_id, title, details, asked_at: tx.now, turn }
  db.questions.insert(id, asked)
  match turn {
    some(offered) => notices.tell(edit tx, offered.member_id, :your_turn, id)
    none => help.call_if_needed(db, edit tx, id, asked)
  }

  id
}

// Having been helped, the asker goes to the front of the subject's line.
export mutation accept(edit db: State, edit tx: Tx, reply_id: Text) {
  claim succeeds
    == ((old db).replies.row(reply_id) is some(chosen)
      and chosen.review?.verdict == :approved
      and (old db).questions.row(chosen.question_id) is some(asked)
      and asked.asker_id == old tx.user_id
      and asked.status is :unanswered)
  claim if succeeds {
    db.replies.row(reply_id) is some(chosen)
      and db.questions.row(chosen.question_id) is some(saved)
      and saved.status is :answered(answer)
      and answer.reply_id == reply_id
  }

  // So taking this reply down recalls its mail, and no other reply's.
  claim before notices.tell(_, _, _, _, named) { named == reply_id }

  reply = access.find_reply(db, reply_id)
  var question = access.find_question(db, reply.question_id)
  access.enforce(access.accept_refusal(access.writer(tx), question, reply))
  question.status = :answered(Answer { reply_id, helper_id: reply.author_id, accepted_at: tx.now })
  line = lines.line(db, question.subject_id)
  db.lines.put(question.subject_id, lines.with_first(line, tx.user_id))
  db.questions.put(reply.question_id, question)
  notices.tell(edit tx, reply.author_id, :accepted, reply.question_id, reply_id: reply_id)
}

export mutation withdraw(edit db: State, edit tx: Tx, id: Text) {
  turns.catch_up_question(edit db, edit tx, id)
  var question = access.find_question(db, id)
  access.enforce(access.withdraw_refusal(access.writer(tx), question))
  question.status = :withdrawn
  db.questions.put(id, question)
}
