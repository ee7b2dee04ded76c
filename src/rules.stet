// The rules that every change to the saved data has to follow. Each compares the State before a
// change with the State after it. `State.rules` names them, and has them proved.
import server/saved_state { Tx }
import ./roles
import ./state { State }

pub fn own_profile_only(before: State, after: State, tx: Tx) -> Bool {
  roles.is_steward(tx.role)
    or after.profiles.all_changes(before.profiles, (id, _, _) => id == tx.user_id)
}

// The server adds the first subjects itself, before it takes any requests.
pub fn stewards_keep_subjects(before: State, after: State, tx: Tx) -> Bool {
  may_edit = roles.is_steward(tx.role) or before.subjects.size() == 0
  after.subjects.all_changes(before.subjects, (_, _, subject) => may_edit and subject is not none)
}
