// The two days in which a question is one member's to answer.

pub const turn_length = 48h
pub const last_day = 24h

pub type Ending = passed | timed_out | member_left

// `has_answered` means that a steward has approved a reply of theirs. The turn then runs on, but
// the question no longer waits for them. `is_past_reminding` is set when its last day begins,
// whether or not they needed a reminder then.
pub data Turn {
  member_id: Text,
  ends_at: Moment,
  has_answered: Bool = false,
  ending: Ending? = none,
  is_past_reminding: Bool = false,
}
