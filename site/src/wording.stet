// How the page puts names and times into words.
import unicode
import ../../src/board { Member }

// What to call a member in the middle of a sentence.
pub fn called(member: Member) -> Text {
  if member.is_me { "you" } else { member.name }
}

// What to call a member at the start of a sentence, or in a label.
pub fn titled(member: Member) -> Text {
  if member.is_me { "You" } else { member.name }
}

pub fn initials(name: Str) -> Text {
  words = name.words().list()
  first = first_chars(words.first() else "", 1)
  last = if words.size > 1 { first_chars(words[words.size - 1], 1) } else { "" }
  unicode.upper(first + last)
}

expect initials("Élodie van Dijk") == "ÉD" and initials(" Bo ") == "B"
expect initials("ann") == "A" and initials("élodie van dijk") == "ÉD"

fn first_chars(text: Str, count: Int) -> Text {
  var start = ""
  for char in text.chars {
    if start.char_count() >= count { break }
    start.push_char(char)
  }

  start
}

pub fn shortened(text: Str, width: Int) -> Text {
  if text.char_count() <= width { text } else { "{first_chars(text, width - 1).trim()}…" }
}

// Wraps a title at a space, since text in an SVG doesn't wrap by itself.
pub fn two_lines(text: Str, width: Int) -> (Text, Text) {
  words = text.words().list()
  var count = min(1, words.size)
  while count < words.size and words[..count + 1].join(" ").char_count() <= width { count += 1 }
  (shortened(words[..count].join(" "), width), shortened(words[count..].join(" "), width))
}

expect two_lines("Why is my cut so wide today?", 9) == ("Why is my", "cut so w…")
expect two_lines("Polycarbonate?", 9) == ("Polycarb…", "")

pub fn time_left(left: Duration) -> Text {
  minutes = left.ms().ceil_div(60_000)
  if minutes <= 0 { return "Time's up" }
  if minutes < 120 { return "{minutes.with_noun("minute", "minutes")} left" }
  "{(minutes + 30) / 60} hours left"
}

expect time_left(48h - 5s) == "48 hours left" and time_left(2h + 29m) == "2 hours left"
expect time_left(119m) == "119 minutes left" and time_left(1s) == "1 minute left"
expect time_left(0s) == "Time's up"
