// Writes an answer for a person to read. Times are on each pharmacy's own clock.
import printf
import ./answer { Answer, Suggestion }
import ./pharmacy { zone_named }
import ./travel { Mode }
import ./trip

// A pharmacy in the answer. Only a later choice says when to leave.
data Entry { rank: Int, suggestion: read Suggestion, leaves_at: Moment? = none }

// Gives the answer's paragraphs, apart from its warnings. `describe` writes each pharmacy's.
fn paragraphs(shown: Answer, describe: fn(Entry) -> Text) -> List<Text> {
  // Each pharmacy comes once and in order, and the rest are at most two sentences.
  spec head = if shown.outcome == :found { shown.suggestions.size } else { 1 }
  spec later = shown.later else []
  claim result.size == head + if later.is_empty() { 0 } else { 1 + later.size }
  claim if shown.outcome == :found {
    every i, suggestion in shown.suggestions {
      result[i] == describe(Entry { rank: i + 1, suggestion })
    }
  }

  claim every i, choice in later {
    rank = shown.suggestions.size + i + 1
    result[head + 1 + i]
      == describe(Entry { rank, suggestion: choice.details.value, leaves_at: choice.leaves_at })
  }

  var all = List<Text>()
  match shown.outcome {
    :found => for index, suggestion in shown.suggestions {
      all.push(describe(Entry { rank: index + 1, suggestion }))
    }
    :none_available => {
      searched = travel.describe_exactly(shown.searched_m)
      all.push("No pharmacy within {searched} has that service for the whole visit.\n")
    }
    :unknown => all.push("No pharmacy was found, but the search was incomplete. One may be open.\n")
  }

  for index, choice in shown.later else [] {
    if index == 0 { all.push("If you can wait:\n") }
    rank = shown.suggestions.size + index + 1
    all.push(describe(Entry {
      rank,
      suggestion: choice.details.value,
      leaves_at: choice.leaves_at,
    }))
  }

  all
}

// The servers' text mustn't be able to forge a line or steer the terminal.
fn as_line(words: Str) -> Text { printf.replace_control_chars(words) + "\n" }

pub fn text(shown: Answer, mode: Mode, now: Moment) -> Text {
  var all = paragraphs(shown, entry => entry.in_full(mode, now))
  if not shown.warnings.is_empty() { all.push(warnings(shown)) }
  all.join("\n")
}

// This is for a text message, so it has one line for each pharmacy, and no warnings.
pub fn short_text(shown: Answer) -> Text {
  claim before Entry.in_short(_, was_read) { was_read == shown.feed_was_read }
  claim Entry.in_full never called

  paragraphs(shown, entry => entry.in_short(shown.feed_was_read)).join("")
}

pub fn warnings(shown: Answer) -> Text { shown.warnings.map(warning => as_line(warning)).join("") }

fn Entry.heading(self) -> Text {
  phone = @suggestion.phone.map(number => ", tel. {number}") else ""
  "{@rank}. {@suggestion.name}, {@suggestion.address}{phone}"
}

fn Entry.in_full(self, mode: Mode, now: Moment) -> Text {
  distance = travel.describe_roughly(@suggestion.distance_m)
  journey = "{distance}, about {@suggestion.travel_minutes} min {mode.phrase}"
  arrival = local_time(@suggestion, @suggestion.arrives_at)
  times = @leaves_at.map(moment => "Leave {local_time(@suggestion, moment)}, and arrive {arrival}")
    else "Arrive {arrival}"
  lines = [
    @heading(),
    "   {journey}. {times}.",
    "   {closing(@suggestion)}",
    "   {confirmation(@suggestion, now)}",
  ]
  lines.map(line => as_line(line)).join("")
}

fn Entry.in_short(self, feed_was_read: Bool) -> Text {
  // It's exactly one line, whatever the listing holds.
  claim result.ends_with("\n") and every byte in result.bytes[..result.size - 1] { byte >= ' ' }
  claim if not feed_was_read { result.ends_with(" UNCONFIRMED.\n") }

  distance = travel.describe_roughly(@suggestion.distance_m)
  leave = @leaves_at.map(moment => ", leave {local_time(@suggestion, moment)}") else ""
  lasts = @suggestion.service_until.map(end => "until {local_time(@suggestion, end)}")
    else "for at least {trip.lookahead / 24h} days"

  line = printf.replace_control_chars("{@heading()}: {distance}{leave}, {lasts}.")

  // The reader doesn't see the warnings, so only this tells them that it may have closed.
  if feed_was_read { "{line}\n" } else { "{line} UNCONFIRMED.\n" }
}

fn local_time(suggestion: Suggestion, moment: Moment) -> Text {
  zone_named(suggestion.time_zone).format("%a %-d %b %H:%M %Z", moment)
}

fn closing(suggestion: Suggestion) -> Text {
  doors = suggestion.closes_at.map(moment => "Closes {local_time(suggestion, moment)}")
    else "Open for at least {trip.lookahead / 24h} days"
  if suggestion.service_until is some(end) and suggestion.service_until != suggestion.closes_at {
    return "{doors}, but this service stops {local_time(suggestion, end)}."
  }

  "{doors}."
}

fn confirmation(suggestion: Suggestion, now: Moment) -> Text {
  claim if suggestion.status == :unconfirmed { result.starts_with("UNCONFIRMED") }

  at = suggestion.last_confirmed_at else return "UNCONFIRMED. No confirmation is on record."
  match suggestion.status {
    :confirmed => "Confirmed {ago(now - at)}."
    :unconfirmed => "UNCONFIRMED. Its hours were last checked {ago(now - at)}."
  }
}

fn ago(age: Duration) -> Text {
  if age < 1m { return "just now" }
  if age < 1h { return "{(age / 1m).with_noun("minute", "minutes")} ago" }
  if age < 48h { return "{(age / 1h).with_noun("hour", "hours")} ago" }
  "{age / 24h} days ago"
}

test ago {
  -2m => "just now"
  1m  => "1 minute ago"
  59m => "59 minutes ago"
  1h  => "1 hour ago"
  47h => "47 hours ago"
  48h => "2 days ago"
}
