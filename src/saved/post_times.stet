// What the daily limits count.
import server/store

// When each member asked, or when they replied, by their id. A time stays when its post is taken
// back, and when it's over a day old, since the clock may yet be set back.
pub type PostTimes = store.Table<Text, List<Moment>>
