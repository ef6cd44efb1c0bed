// Turns a search's findings into what the user is told, including how far it can be trusted.
import format { Flat }
import json { Json }
import ./feed { Report }
import ./findings { Findings }
import ./pharmacy { Pharmacy, ZoneName }
import ./travel { Meters, Place }
import ./trip { Choice, Query }

pub type Status = confirmed | unconfirmed

// `closes_at` and `service_until` are none if they're beyond the search's lookahead.
pub data Suggestion {
  id: Text,
  name: Text,
  address: Text,
  phone: Text?,
  location: Place,
  time_zone: ZoneName,
  distance_m: Meters,
  travel_minutes: Int,
  arrives_at: Moment,
  closes_at: Moment?,
  service_until: Moment?,
  status: Status,
  last_confirmed_at: Moment?,
}

pub data LaterChoice { details: Flat<Suggestion>, leaves_at: Moment }

// `unknown` means that nothing was found, but that something may have been missed.
pub type Outcome = found | none_available | unknown

pub data Answer {
  outcome: Outcome,
  suggestions: List<Suggestion>,
  later: List<LaterChoice>? = none,  // only for someone who can wait
  searched_m: Meters,
  warnings: List<Text>,
  feed_was_read: Bool = false,  // The JSON says this by each status, and by a warning.
}

pub Suggestion is Json { writes_null = true }
pub Answer is Json { skip feed_was_read }

// A time is given as it is, or left out if it's at least a week after the arrival.
spec fn shows(shown: Moment?, moment: Moment, arrival: Moment) -> Bool {
  if moment < arrival + 24h * 7 { shown == moment } else { shown is none }
}

spec fn Suggestion.describes(self, choice: Choice) -> Bool {
  @id == choice.pharmacy.id
    and @name == choice.pharmacy.name
    and @address == choice.pharmacy.address
    and @phone == choice.pharmacy.phone
    and identical(@location, choice.pharmacy.location)
    and @time_zone == choice.pharmacy.time_zone
    and @distance_m == choice.distance
    and @arrives_at == choice.arrival
    and shows(@closes_at, choice.opening.closes, choice.arrival)
    and shows(@service_until, choice.opening.service_ends, choice.arrival)
}

// No confirmation from the feed is later than the one that's shown, unless it's from the future.
spec fn Suggestion.is_up_to_date(self, reported: Report, now: Moment) -> Bool {
  every moment in reported.confirmations_of(@id) {
    moment > now + 5m or (@last_confirmed_at is some(shown) and shown >= moment)
  }
}

pub fn of(findings: Findings, query: Query, now: Moment) -> Answer {
  claim result.suggestions.size == findings.choices.size
  claim every i, suggestion in result.suggestions { suggestion.describes(findings.choices[i]) }
  claim every suggestion in result.suggestions { suggestion.is_up_to_date(findings.reported, now) }

  claim result.feed_was_read == (findings.reported.problem is none)
  claim if findings.reported.problem is not none {
    every suggestion in result.suggestions { suggestion.status == :unconfirmed }
  }

  claim if findings.directory_problem is not none
      or findings.reported.problem is not none
      or not findings.listed.problems.is_empty() {
    result.outcome != :none_available
  }

  claim (result.outcome == :found) == not findings.choices.is_empty()

  claim (result.later is none) == (query.wait is none)
  claim if result.later is some(later) {
    later.size == findings.later_choices.size and every i, each in later {
      choice = findings.later_choices[i]
      each.details.value.describes(choice)
        and each.details.value.is_up_to_date(findings.reported, now)
        and each.leaves_at == choice.arrival - query.mode.time_for(choice.distance)
        and (findings.reported.problem is none or each.details.value.status == :unconfirmed)
    }
  }

  feed_was_read = findings.reported.problem is none
  suggestions =
    findings.choices.map(choice => suggest(choice, query, findings.reported, feed_was_read, now))
  later = findings.later_choices.map(choice => LaterChoice {
    details: Flat(suggest(choice, query, findings.reported, feed_was_read, now)),
    leaves_at: choice.arrival - query.mode.time_for(choice.distance),
  })

  all_was_read =
    feed_was_read and findings.directory_problem is none and findings.listed.problems.is_empty()
  outcome: Outcome = if not suggestions.is_empty() {
    :found
  } else if all_was_read {
    :none_available
  } else {
    :unknown
  }

  Answer {
    outcome,
    suggestions,
    later: if query.wait is none { none } else { later },
    searched_m: findings.searched,
    warnings: warnings(findings, query),
    feed_was_read,
  }
}

fn suggest(
  choice: Choice,
  query: Query,
  reported: Report,
  feed_was_read: Bool,
  now: Moment,
) -> Suggestion {
  claim (result.status == :confirmed) == (feed_was_read and result.last_confirmed_at is not none)

  listed = choice.pharmacy
  last_confirmed_at = last_confirmed(listed, reported, now)
  Suggestion {
    id: listed.id,
    name: listed.name,
    address: listed.address,
    phone: listed.phone,
    location: listed.location,
    time_zone: listed.time_zone,
    distance_m: choice.distance,
    travel_minutes: query.mode.time_for(choice.distance) / 1m,
    arrives_at: choice.arrival,
    closes_at: within_lookahead(choice.opening.closes, choice.arrival),
    service_until: within_lookahead(choice.opening.service_ends, choice.arrival),
    status: if feed_was_read and last_confirmed_at is not none { :confirmed } else { :unconfirmed },
    last_confirmed_at,
  }
}

fn within_lookahead(moment: Moment, arrival: Moment) -> Moment? {
  if moment < arrival + trip.lookahead { moment } else { none }
}

// A confirmation from further in the future is a mistake, which would look fresh until that day.
const clock_skew: Duration = 5m

fn last_confirmed(listed: Pharmacy, reported: Report, now: Moment) -> Moment? {
  var moments = copy reported.confirmations_of(listed.id)
  if listed.confirmed_at is some(moment) { moments.push(moment) }
  moments.filter(moment => moment <= now + clock_skew).max()
}

fn warnings(findings: Findings, query: Query) -> List<Text> {
  searched = travel.describe_exactly(findings.searched)
  var lines = List<Text>()
  if findings.reported.problem is some(problem) {
    lines.push("The changes feed couldn't be read, so call before you go ({problem}).")
  }

  if findings.directory_problem is some(problem) {
    reach = if findings.searched == 0 { "" } else { " beyond {searched}" }
    lines.push("The directory couldn't be searched{reach} ({problem}).")
  }

  if findings.listed.problems.keys().min() is some(example) {
    count = findings.listed.left_out_count().with_noun("listing", "listings")
    lines.push("Left out {count} that couldn't be read ({example}).")
  }

  if findings.searched > 0 and not findings.service_is_listed {
    other = if findings.listed.problems.is_empty() { "" } else { " other" }
    lines.push("No{other} pharmacy within {searched} lists \"{query.service}\".")
  }

  lines
}
