// What an asker adds to their question afterward, such as what happened when they tried a reply.
import server/backend { Tx }
import ./access
import ./saved/question { FollowUp, FollowUpText }
import ./saved/reply { Reply }
import ./state { State }

export mutation add(edit db: State, edit tx: Tx, question_id: Text, text: FollowUpText) {
  access.enforce(access.follow_up_refusal(db, access.writer(tx), question_id))
  db.follow_ups.insert((question_id, tx.new_id()), FollowUp { text, at: tx.now })
}

// Whether the asker has added to the question since this reply was approved. It goes by a count,
// since times can tie, and the clock can be set back.
pub fn have_outgrown(db: State, reply: Reply) -> Bool {
  review = reply.review else return false
  added = db.follow_ups.all().under(reply.question_id).values()
  review.verdict is :approved and match review.follow_ups_seen {
    some(count) => added.size > count
    none => added.any(it => it.at >= review.at)
  }
}
