// Asking a question, and what can then be done with it.
import calls
import server/backend { Tx }
import ./access
import ./saved/question { Details, Question, Title }
import ./state { State }

// Returns the new question's id.
export mutation ask(
  edit db: State,
  edit tx: Tx,
  subject_id: Text,
  title: Title,
  details: Details,
) -> Text {
  if access.find_subject(db, subject_id).is_retired {
    fail calls.invalid("That subject has been retired. Choose another.")
  }

  id = tx.new_id()
  asked = Question { asker_id: tx.user_id, subject_id, title, details, asked_at: tx.now }
  db.questions.insert(id, asked)
  id
}

export mutation withdraw(edit db: State, edit tx: Tx, id: Text) {
  var question = access.find_question(db, id)
  access.enforce(access.withdraw_refusal(access.writer(tx), question))
  question.status = :withdrawn
  db.questions.put(id, question)
}
