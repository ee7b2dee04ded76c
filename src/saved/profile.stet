// What the board keeps about a member, apart from their account.

pub type UserName = Text
  where not it.is_blank() and it.char_count() <= 100, "Enter a name of up to 100 characters."

// `is_disabled` follows the account, which queries and proofs can't see.
pub data Profile { name: UserName, wants_mail: Bool = true, is_disabled: Bool = false }
