// What an asker adds to their question afterward, such as what happened when they tried a reply.
import server/backend { Tx }
import ./access
import ./saved/question { FollowUp, FollowUpText }
import ./state { State }

export mutation add(edit db: State, edit tx: Tx, question_id: Text, text: FollowUpText) {
  access.enforce(access.follow_up_refusal(db, access.writer(tx), question_id))
  db.follow_ups.insert((question_id, tx.new_id()), FollowUp { text, at: tx.now })
}
