import ./availability { Opening }
import ./catalog { Catalog }
import ./directory { Circle, Damage }
import ./display
import ./hours { Hours }

const now = Moment.epoch() + 1000h
const here = Place { lat: 0.0, lon: 0.0 }

fn answer_to(findings: Findings) -> Answer {
  query = Query {
    place: here,
    departure: now,
    service: "flu",
    visit_length: 15m,
    mode: :walk,
    max_distance: 5_000,
    count: 3,
  }

  of(findings, query, now)
}

fn choice(listed: Moment? = none, open_for: Duration = 1h) -> Choice {
  pharmacy = Pharmacy {
    id: "a",
    name: "Quay",
    address: "1 Quay Street",
    location: here,
    time_zone: "UTC",
    services: [],
    hours: Hours { weekly: [] },
    confirmed_at: listed,
  }

  opening = Opening { closes: now + open_for, service_ends: now + 30m }
  Choice { pharmacy, distance: 0, arrival: now, opening }
}

fn confirming(take moments: List<Moment>) -> Report {
  Report { confirmations: Map.of_pairs([("a", moments)]) }
}

fn suggested(take only: Choice, take in_feed: List<Moment> = []) -> Suggestion {
  answer_to(Findings { choices: [only], reported: confirming(in_feed) }).suggestions[0]
}

test "the latest confirmation counts, from either server" {
  expect suggested(choice(now - 9h), [now - 2h, now - 5h]).last_confirmed_at == now - 2h
  expect suggested(choice(now - 1h), [now - 2h]).last_confirmed_at == now - 1h
  expect suggested(choice(now - 1h)).status == :confirmed
}

test "a confirmation from the future doesn't count" {
  expect suggested(choice(now - 9h), [now + 6m]).last_confirmed_at == now - 9h
  expect suggested(choice(now + 5m)).status == :confirmed
  expect suggested(choice(each(none, now + 6m))).status == :unconfirmed
}

test "without the feed, even a fresh confirmation is labeled unconfirmed" {
  reported = Report { ..confirming([now]), problem: "timed out" }
  findings = Findings { choices: [choice(now)], reported }
  answer = answer_to(findings)
  expect answer.suggestions[0].status == :unconfirmed
  expect answer.warnings
    == ["The changes feed couldn't be read, so call before you go (timed out)."]
}

test "a closing time beyond the lookahead isn't given" {
  expect suggested(choice(open_for: 167h)).closes_at == now + 167h
  expect suggested(choice(open_for: 168h)).closes_at is none
  expect suggested(choice(open_for: 168h)).service_until == now + 30m
}

test "only a complete search can say that nothing is available" {
  complete = Findings { searched: 2_000, service_is_listed: true }
  expect answer_to(complete) == Answer {
    outcome: :none_available,
    suggestions: [],
    searched_m: 2_000,
    warnings: [],
    feed_was_read: true,
  }

  cut_short = answer_to(Findings { ..complete, directory_problem: "timed out" })
  expect cut_short.outcome == :unknown
  expect cut_short.warnings == ["The directory couldn't be searched beyond 2.0 km (timed out)."]

  var listed = Catalog()
  listed.add_circle(Circle { damaged: [Damage { id: "a", reason: "no zone" }] })
  damaged = answer_to(Findings { ..complete, listed })
  expect damaged.outcome == :unknown
  expect damaged.warnings == ["Left out 1 listing that couldn't be read (a: no zone)."]
}

fn warnings_after(circles: [List<Damage>]) -> List<Text> {
  var listed = Catalog()
  for damaged in circles { listed.add_circle(Circle { damaged }) }
  answer_to(Findings { listed }).warnings
}

test "two listings with no id count as two" {
  nameless = Damage { id: none, reason: "no id" }
  expect warnings_after([[nameless, nameless]])[0].starts_with("Left out 2 listings")
}

test "each damaged listing counts once, though wider circles repeat it" (have_ids: List<Bool>) {
  var damaged = List<Damage>()
  for index, has_id in have_ids {
    damaged.push(Damage { id: if has_id { "{index}" } else { none }, reason: "no zone" })
  }

  lines = warnings_after([damaged[..damaged.size / 2], damaged, damaged])
  expect lines.size == min(damaged.size, 1)
  expect lines.all(line => line.starts_with("Left out {damaged.size} listing"))
}

test "a service that nobody lists is pointed out, since it may be misspelled" {
  expect answer_to(Findings { searched: 5_000 }).warnings
    == [`No pharmacy within 5.0 km lists "flu".`]
}

// Reads each distance in a text, such as "500 m" or "1.26 km", as meters.
fn distances_in(text: Str) -> List<F64> {
  words = text.words().list()
  var distances = List<F64>()
  for at in 1..words.size {
    number = words[at - 1].to_float() else continue
    if words[at] == "m" { distances.push(number) }
    if words[at] == "km" { distances.push((number * 1000.0).round()) }
  }

  distances
}

type Radius = Int where 1 <= it <= travel.max_meters

test "every sentence gives the distance searched exactly" (searched: Radius) {
  problems: List<Text?> = [none, "timed out"]
  for directory_problem in problems {
    reply = answer_to(Findings { searched, directory_problem })
    expect distances_in(display.text(reply, :walk, now)) == [F64(searched), F64(searched)]
  }
}
