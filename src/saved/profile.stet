// What the board keeps about a member, apart from their account.
import unicode
import server/store

pub type UserName = Text
  where not it.is_blank() and it.char_count() <= 100, "Enter a name of up to 100 characters."

// `is_disabled` follows the account, which queries and proofs can't see.
pub data Profile { name: UserName, wants_mail: Bool = true, is_disabled: Bool = false }

// Two names are the same if they have the same key.
pub fn name_key(name: Str) -> Text { unicode.name_key(unicode.words(name).join(" ")) }

// The keys aren't unique, since earlier releases let accounts share a name.
pub data ProfileIndexes { name: store.Index<Text> }

pub ProfileIndexes is store.Indexes<Text, Profile> {
  fn add_keys(edit self, _id: Text, profile: Profile) { @name.add(name_key(profile.name)) }
}
