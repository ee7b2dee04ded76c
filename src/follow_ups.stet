// What an asker adds to their question afterward, such as what happened when they tried a reply.
//
// These are *additions*. A call's address has its file's name, so this file keeps their old name.
import calls
import server/backend { Staff, Tx }
import ./access
import ./notices
import ./roles
import ./saved/question { Addition, AdditionText, TakeDown }
import ./saved/reply { Note, Reply }
import ./state { State }

export mutation add(edit db: State, edit tx: Tx, question_id: Text, text: AdditionText) {
  // No approval is left standing on a changed question without the stewards being told.
  spec has_approval = any id: Text {
    (old db).replies.row(id) is some(reply)
      and reply.question_id == question_id
      and reply.review?.verdict == :approved
  }

  claim if succeeds and has_approval {
    every id in notices.steward_ids(old tx) {
      id == old tx.user_id or notices.tell(_, id, :question_changed, question_id) called
    }
  }

  access.enforce(access.addition_refusal(db, access.writer(tx), question_id))
  db.additions.insert((question_id, tx.new_id()), Addition(text, tx.now))
  if db.replies.count_by(it => it.approved, question_id) > 0 {
    asker_id = access.find_question(db, question_id).asker_id
    notices.tell_stewards(edit tx, :question_changed, question_id, asker_id)
  }
}

// Nobody checks an addition before it's shown, so a steward can do this at any time.
export mutation take_down(
  _: Staff,
  edit db: State,
  edit tx: Tx,
  question_id: Text,
  id: Text,
  note: Note,
) {
  claim succeeds
    == (roles.is_steward(old tx.role)
      and (old db).questions.row(question_id) is not none
      and (old db).additions.row((question_id, id)) is some(was)
      and was.take_down is none
      and not note.is_blank())
  claim if succeeds {
    db.additions.row((question_id, id))?.take_down?.reason == note
  }

  // It still counts as one of the ten, and nothing else about the board changes.
  claim identical(db, State { ..old db, additions: db.additions })
  claim db.additions.differs_only_at((old db).additions, (question_id, id))

  claim if succeeds and db.questions.row(question_id) is some(asked) {
    (notices.tell(_, asked.asker_id, :addition_unsafe, question_id) called)
      == (asked.asker_id != old tx.user_id)
  }

  asker_id = access.find_question(db, question_id).asker_id
  var added =
    db.additions.get((question_id, id)) else fail calls.not_found("There's no such addition.")
  access.enforce(access.addition_take_down_refusal(access.writer(tx), added))
  if note.is_blank() {
    fail calls.invalid("Say what's unsafe about it.", field: "note")
  }

  added.take_down = TakeDown { steward_id: tx.user_id, at: tx.now, reason: note }
  db.additions.put((question_id, id), added)
  if asker_id != tx.user_id {
    notices.tell(edit tx, asker_id, :addition_unsafe, question_id)
  }
}

// Whether the asker has added to the question since this reply was approved. It goes by a count,
// since times can tie, and the clock can be set back.
pub fn have_outgrown(db: State, reply: Reply) -> Bool {
  review = reply.review else return false
  added = db.additions.all().under(reply.question_id).values()
  review.verdict is :approved and match review.additions_seen {
    some(count) => added.size > count
    none => added.any(it => it.at >= review.at)
  }
}
