// How much a member may post in 24 hours, so that nobody can bury the others in turns and mail.
import calls
import server/backend { Tx }
import ./access { Caller }
import ./roles
import ./saved/post_times { PostTimes }
import ./state { State }

// These count one more post, or fail if the caller has no room for it.
pub fn count_question(edit db: State, caller: Caller) {
  count(edit db.asked, caller, 10, "You can ask at most 10 questions in 24 hours. Try again later.")
}

pub fn count_reply(edit db: State, caller: Caller) {
  count(
    edit db.replied,
    caller,
    30,
    "You can send at most 30 replies in 24 hours. Try again later.",
  )
}

fn count(edit posted: PostTimes, caller: Caller, most: Int, message: Literal) {
  if not access.is_limited(caller) { return }
  var times = posted.get(caller.id) else []
  if times.count(at => caller.now < at + 24h) >= most { fail calls.forbidden(message) }
  times.push(caller.now)
  posted.put(caller.id, times)
}

pub spec fn has_room(posted: PostTimes, tx: Tx, most: Int) -> Bool {
  roles.is_steward(tx.role)
    or (posted.row(tx.user_id) else []).count(at => tx.now < at + 24h) < most
}
