// A time in which a member is offered no questions.
import server/store

pub type Days = Int where 1 <= it <= 90, "Enter a whole number of days, from 1 to 90."

// A break `after_misses` began by itself, and also lasts until they come back.
pub type Break = until(Moment) | until_back | after_misses

pub fn Break.is_over(self, now: Moment) -> Bool { self is :until(ends_at) and ends_at <= now }

pub data BreakIndexes { ends: store.Due }

pub BreakIndexes is store.Indexes<Text, Break> {
  fn add_keys(edit self, _member_id: Text, taken: Break) {
    if taken is :until(ends_at) { @ends.add(ends_at) }
  }
}
