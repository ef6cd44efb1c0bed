import settings
import time
import server/scenarios { Peers, run_command }
import ./fakes { Shop, Town, daily }
import ./shops { closed, closed_for_good }
import ./travel { Place }

with scenarios
with Peers = Town {}

// Looks for three pharmacies, walking from 0,0 at 22:00 local time for a visit of 15 minutes.
// Given an argument, it could wait for 12 hours.
fn print_search() -> u8 {
  var query = Query {
    place: Place { lat: 0.0, lon: 0.0 },
    departure: time.parse("2027-03-05T22:00:00+01:00") else panic("not a time"),
    service: "Prescriptions",
    visit_length: 15m,
    mode: :walk,
    max_distance: 10_000,
    count: 3,
    wait: if Env.args().is_empty() { none } else { 12h },
  }

  findings = find(
    directory.at(settings.url("DIRECTORY_URL") else return 2),
    feed.at(settings.url("CHANGES_URL") else return 2),
    edit query,
  ) catch _ {
    return 2
  }

  var words = findings.choices.map(choice => Text(choice.pharmacy.id))
  words.extend(findings.later_choices.map(choice => "later:{choice.pharmacy.id}"))
  if not findings.service_is_listed { words.push("(not listed)") }
  if findings.reported.problem is not none { words.push("(feed failed)") }
  if findings.directory_problem is not none { words.push("(only {findings.searched} m)") }
  Console.print(words.join(" "))
  0
}

fn search(take shops: List<Shop>, can_wait: Bool = false) -> Text {
  Peers.shops = shops
  var printed = ""
  scenarios.run(
    print_search,
    autostart: false,
    settings: fakes.addresses().map(line => line[..]),
    () => {
      printed = run_command(if can_wait { "wait" } else { "" }).stdout.trim()
    },
  )

  printed
}

fn shop(id: Str, meters: Int) -> Shop { Shop { id, meters } }

test "the circles widen until there are enough choices, and no further" {
  expect search([shop("d", 7_000), shop("c", 3_000), shop("a", 500), shop("b", 900)]) == "a b c"
  expect Peers.radii_asked == [1_010, 2_020, 4_040]
  expect Peers.ids_asked == ["a", "b", "c"]
}

test "the search ends at the limit" {
  expect search([shop("outside", 10_001), shop("edge", 10_000)]) == "edge"
  expect Peers.radii_asked == [1_010, 2_020, 4_040, 8_080, 10_100]
}

test "a tie goes by id, and a pharmacy that's listed twice is suggested once" {
  expect search(["d", "c", "a", "a", "b"].map(id => shop(id, 500))) == "a b c"
}

test "a tie goes by id across batches and circles too" {
  // These come last from the directory, and last in the catalog, since they have a confirmation.
  first = ["c", "b", "a"].map(id => Shop { id, meters: 500, confirmed_at: "2027-03-01T07:00:00Z" })
  expect search(List.filled_by(feed.batch_size, i => shop("z{i}", 500)) + first) == "a b c"
  expect search([shop("b", 500), Shop { id: "a", meters: 500, unlisted_below: 2_000 }]) == "a b"
}

test "travel time counts against the closing time" {
  // The walks take 26 and 27 minutes.
  hours = daily("09:00", "22:41")
  shops = [Shop { id: "a", meters: 1_500, hours }, Shop { id: "b", meters: 1_501, hours }]
  expect search(shops) == "a"
}

test "a pharmacy without the service is passed over" {
  expect search([Shop { id: "a", meters: 500, services: `[{"name": "flu"}]` }]) == "(not listed)"
}

test "in a crowded circle, the feed is asked only about the nearest batch" {
  expect search(List.filled_by(60, i => shop("{i}", 900 - i))) == "59 58 57"
  expect Peers.ids_asked.size == feed.batch_size
}

test "closures send the search on to later batches and wider circles" {
  shops = List.filled_by(60, i => closed(shop("closed-{i}", 100 + i)))
  expect search(shops + [shop("b", 5_000), shop("a", 900)]) == "a b"
}

test "a failure of the feed is remembered, and closures from its other replies still count" {
  shut = [closed(shop("x", 100)), closed(shop("y", 2_500))]
  failing = Shop { id: "b", meters: 1_500, feed_error: 500 }
  expect search(shut + [shop("a", 500), failing, shop("c", 3_000)]) == "a b c (feed failed)"
}

test "a closure counts if it came in an earlier reply about another pharmacy" {
  a = Shop { id: "a", meters: 500, news_of_others: [:change("x", closed_for_good)] }
  expect search([a, Shop { ..closed(shop("x", 1_500)), feed_error: 500 }]) == "a"
}

test "a closure counts if it comes in a later reply about another pharmacy" {
  a = Shop { id: "a", meters: 1_500, news_of_others: [:change("x", closed_for_good)] }
  expect search([Shop { ..closed(shop("x", 500)), feed_error: 500 }, a]) == "a (feed failed)"
}

test "near pharmacies that only a wider circle lists still come first" {
  shut = List.filled_by(feed.batch_size - 1, i => closed(shop("closed-{i}", 100)))
  late =
    (shut + [shop("a", 200), shop("b", 300)]).map(each => Shop { ..each, unlisted_below: 2_000 })
  expect search(late + [shop("c", 800), shop("d", 900)]) == "a b c"
}

test "if a wider circle fails, the choices so far are kept" {
  Peers.directory_fails_beyond = 3_000
  expect search([shop("a", 500), shop("b", 3_500)]) == "a (only 2000 m)"
}

// ## Later choices

fn opening_at(from: Str, id: Str, meters: Int) -> Shop {
  Shop { id, meters, hours: daily(from, "18:00") }
}

test "each later choice is further and sooner than the last, and nearer than any suggestion" {
  shops = [
    opening_at("07:00", "as-far-as-open", 900),
    opening_at("08:00", "sooner", 700),
    opening_at("09:00", "no-sooner", 600),
    opening_at("09:00", "tie-b", 500),
    opening_at("09:00", "tie-a", 500),
    opening_at("09:01", "as-near", 500),
    shop("open", 900),
  ]
  expect search(shops, can_wait: true) == "open later:tie-a later:sooner"
  expect Peers.ids_asked == ["open", "tie-a", "sooner"]
}

test "the feed is asked about later choices only after the suggestions, and no circle is added" {
  shops = [opening_at("09:00", "x", 100), shop("a", 500), shop("b", 1_500), shop("c", 3_000)]
  expect search(shops, can_wait: true) == "a b c later:x"
  expect Peers.ids_asked == ["a", "b", "c", "x"]
  expect Peers.radii_asked == [1_010, 2_020, 4_040]
}

test "with no wait, the feed isn't asked about a pharmacy that's shut" {
  expect search([opening_at("09:00", "x", 100), shop("a", 500)]) == "a"
  expect Peers.ids_asked == ["a"]
}

test "if a wider circle fails, later choices come from those that were read" {
  Peers.directory_fails_beyond = 3_000
  shops = [opening_at("09:00", "x", 2_000), opening_at("08:00", "just-outside", 2_001)]
  expect search(shops, can_wait: true) == "later:x (only 2000 m)"
}

test "a pharmacy that's left out isn't a later choice, and doesn't displace one" {
  sound = opening_at("08:00", "x", 100)
  doubtful: List<Shop> = each(
    [sound, Shop { ..sound, time_zone: "Mars/Olympus", unlisted_below: 4_000 }],
    [sound, opening_at("07:00", "x", 100)],
  )
  expect search(doubtful + [opening_at("09:00", "y", 200)], can_wait: true) == "later:y"
}

test "a damaged change can't be waited out" {
  damaged = Shop { ..opening_at("08:00", "x", 100), changes: [`"type": "closure"`] }
  expect search([damaged, opening_at("09:00", "y", 200)], can_wait: true) == "later:y (feed failed)"
}

test "when the feed closes one later choice after another, it's asked a batch at a time" {
  var shops =
    List.filled_by(200, i => Shop { ..opening_at("09:00", "{i}", 100 + i), feed_delay: 2.5s })
  for edit each in shops[..60] { each.changes.push(closed_for_good) }
  expect search(shops, can_wait: true) == "later:60"
  expect Peers.ids_asked.size == 1 + 3 * feed.batch_size
}
