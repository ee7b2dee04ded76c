// What needs a member's attention.
import server/backend { Now, User }
import ./access
import ./board { Listing }
import ./state { State }
import ./threads { Thread }

// `turn` is the question that's waiting for them, and `replied` has their own open questions that
// have an approved reply.
pub data Inbox { turn: Thread?, replied: List<Listing> }

export query mine(user: User, now: Now, db: State) -> Inbox {
  caller = access.reader(user, now)
  var inbox = Inbox { turn: none, replied: [] }
  for row in db.questions.all_with_key(it => it.holder, caller.id) {
    if row.value().waits_for(caller.id, now) { inbox.turn = threads.thread(db, caller, row.key()) }
  }

  for row in db.questions.all_with_key(it => it.unanswered, caller.id) {
    listed = board.listing(db, caller, row.key(), row.value())
    if listed.approved_count > 0 { inbox.replied.push(listed) }
  }

  inbox
}
