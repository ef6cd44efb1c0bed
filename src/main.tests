// These tests run the real main against the fake town. Each begins on Monday 2027-03-01 at 09:00
// UTC. A shop's clocks are an hour ahead of that, unless it's in London.
import tasks
import server/scenarios { CommandResult, PeerResponse, Peers, run_command, set_peer }
import ./answer { Answer, Status }
import ./fakes { Phone, Shop, Town, change, daily, each_day, hours_of }
import ./model
import ./shops {
  Few, Marginal, Minutes, Step, closed, closed_for_good, far_and_open, in_london, shut_city,
  shut_for_the_night, with_lunch,
}

with scenarios
with Peers = Town {}

pub fn in_town(take shops: List<Shop>, scene: fn()) {
  Peers.shops = shops
  scenarios.run(main, autostart: false, settings: fakes.addresses().map(line => line[..]), scene)
}

pub fn ask(options: Str = "", service: Str = "prescriptions") -> CommandResult {
  run_command("--lat 0 --lon 0 --service \"{service}\" {options}")
}

pub const at_lunch = "--at 2027-03-05T13:52:00Z"
pub const at_night = "--at 2027-03-05T22:00:00Z"

// Also returns how long the command took.
pub fn timed(command: fn() -> CommandResult) -> (CommandResult, Duration) {
  started = Clock.now()
  run = command()
  (run, Clock.now() - started)
}

// ## Reading what --json prints

pub fn answer_in(run: CommandResult) -> Answer { json.decode<Answer>(run.stdout) }
pub fn ids_in(run: CommandResult) -> List<Text> { answer_in(run).suggestions.map(each => each.id) }

pub fn statuses_in(run: CommandResult) -> List<(Text, Status)> {
  answer_in(run).suggestions.map(each => (each.id, each.status))
}

// Returns the ids in an answer that leaves no doubt.
pub fn confirmed_in(run: CommandResult) -> List<Text> {
  reply = answer_in(run)
  expect run.exit_code == 0 and reply.warnings.is_empty() and run.stderr.is_empty()
  expect reply.suggestions.all(each => each.status == :confirmed)
  ids_in(run)
}

fn day_and_time(moment: Moment?) -> Text {
  moment.map(at => Text(time.format(at)[8..16])) else "never"
}

// Gives each later choice's id, departure, arrival and closing time.
pub fn later_in(run: CommandResult) -> List<Text> {
  choices = answer_in(run).later else panic("there's no `later`")
  choices.map(choice => {
    details = choice.details.value
    times: List<Moment?> = [choice.leaves_at, details.arrives_at, details.closes_at]
    "{details.id} {times.map(day_and_time).join(" ")}"
  })
}

// ## The tests

fn as_in_model(suggestion: answer.Suggestion) -> model.Expected {
  model.Expected {
    id: suggestion.id,
    distance_m: suggestion.distance_m,
    travel_minutes: suggestion.travel_minutes,
    arrives_at: suggestion.arrives_at,
    closes_at: suggestion.closes_at,
    service_until: suggestion.service_until,
  }
}

fn compare_with_model(
  weekend: model.Weekend,
  plans: [model.Plan],
  request: model.Request,
  wait_minutes: Int? = none,
) {
  options = "--by {request.mode.name} --within {request.within_km} --count {request.count}"
    + " --visit {request.visit_minutes}m --at {model.moment(request.departure)}"
    + (wait_minutes.map(minutes => " --wait {minutes}m") else "")
  run = ask("--json {options}")
  reply = answer_in(run)
  expected = model.suggestions(weekend, plans, request)
  expect reply.suggestions.map(as_in_model) == expected
  expect run.exit_code == if expected.is_empty() { 1 } else { 0 }

  later = reply.later.map(all => all.map(each => (as_in_model(each.details.value), each.leaves_at)))
  worth_it = wait_minutes.map(minutes => model.later_choices(weekend, plans, request, minutes))
  expect later == worth_it

  short = ask("--short {options}")
  expect short.stdout == model.short_answer(weekend, plans, request, expected, worth_it else [])
  expect short.exit_code == run.exit_code
}

type Reach = Int where 1 <= it <= 10

test "matches a minute-by-minute model" (
  weekend: model.Weekend,
  plans: List<model.Plan>,
  leaves: model.When,
  mode: model.Mode,
  visit_minutes: Minutes,
  within_km: Reach,
  count: Few,
) {
  request = model.Request {
    departure: weekend.minute(leaves),
    mode,
    visit_minutes,
    within_km,
    count,
  }

  in_town(model.shops(weekend, plans), () => compare_with_model(weekend, plans, request))
}

type WaitHours = Int where 0 <= it <= 167

test "matches the model with a wait, which changes no suggestion" (
  weekend: model.Weekend,
  plans: List<model.Plan>,
  leaves: model.When,
  mode: model.Mode,
  visit_minutes: Minutes,
  within_km: Reach,
  count: Few,
  wait: (WaitHours, model.Minute),
) {
  request = model.Request {
    departure: weekend.minute(leaves),
    mode,
    visit_minutes,
    within_km,
    count,
  }

  // One near suggestion leaves no later choices, so the town is also tried without any.
  shut = plans.filter(plan => model.suggestions(weekend, [plan], request).is_empty())
  for town in [plans, shut] {
    in_town(model.shops(weekend, town), () => {
      compare_with_model(weekend, town, request, wait_minutes: 60 * wait.0 + wait.1 + 1)
    })
  }
}

test "later choices match the model around a clock change" {
  weekend = model.Weekend { zone: each(model.Zone.all), is_second: each(false, true) }
  departure = weekend.clock_change() - 61
  request = model.Request { departure, mode: :walk, visit_minutes: 45, within_km: 1, count: 1 }
  in_town([], () => {
    // They're all in one place, where only the soonest would be given.
    for plan in model.around_clock_change(weekend) {
      Peers.shops = model.shops(weekend, [plan])
      compare_with_model(weekend, [plan], request, wait_minutes: 121)
    }
  })
}

// Generated times seldom land inside a skipped or repeated hour, so these are placed there.
test "matches the model for hours and breaks that begin or end around a clock change" {
  weekend = model.Weekend { zone: each(model.Zone.all), is_second: each(false, true) }
  plans = model.around_clock_change(weekend)
  in_town(model.shops(weekend, plans), () => {
    for minutes in [-90, -61, -45, -1, 0, 29, 60] {
      departure = weekend.clock_change() + minutes
      request = model.Request {
        departure,
        mode: :walk,
        visit_minutes: 1,
        within_km: 1,
        count: plans.size,
      }

      compare_with_model(weekend, plans, request)
    }
  })
}

test "a near pharmacy that's about to reopen is worth waiting for" {
  in_town([with_lunch(), far_and_open()], () => {
    suggestions = """
      1. F Pharmacy, 33359 North Road
         33.4 km, about 92 min by car. Arrive Fri 5 Mar 15:24 GMT.
         Open for at least 7 days.
         Confirmed 2 hours ago.

      """
    later = """

      If you can wait:

      2. A Pharmacy, 111 North Road
         111 m, about 6 min by car. Leave Fri 5 Mar 13:54 GMT, and arrive Fri 5 Mar 14:00 GMT.
         Closes Fri 5 Mar 18:00 GMT.
         Confirmed 2 hours ago.

      """
    expect ask("{at_lunch} --wait 2m") == CommandResult { stdout: suggestions + later }
    expect ask("{at_lunch} --wait 1m") == CommandResult { stdout: suggestions }
  })
}

test "the JSON has `later` only with --wait, and its entries are suggestions with `leaves_at`" {
  in_town([Shop { ..with_lunch(), meters: 0 }, far_and_open()], () => {
    later = `"later":[{"id":"A","name":"A Pharmacy","address":"0 North Road","phone":null,`
      + `"location":{"lat":0,"lon":0},"time_zone":"Europe/London","distance_m":0,`
      + `"travel_minutes":5,"arrives_at":"2027-03-05T14:00:00.000Z",`
      + `"closes_at":"2027-03-05T18:00:00.000Z","service_until":"2027-03-05T18:00:00.000Z",`
      + `"status":"confirmed","last_confirmed_at":"2027-03-01T07:00:00.000Z",`
      + `"leaves_at":"2027-03-05T13:55:00.000Z"}]`
    expect ask("--json {at_lunch} --wait 3m").stdout.contains(later)
    expect ask("--json {at_lunch} --wait 1m").stdout.contains(`"later":[]`)
    expect not ask("--json {at_lunch}").stdout.contains("later")
  })
}

test "at night, the morning's choices are given, though nothing is found" {
  in_town(shut_for_the_night(), () => {
    morning: List<Text> = [
      "A 06T08:54 06T09:00 06T13:00",
      "B 06T07:51 06T08:00 06T18:00",
      "F 06T05:28 06T07:00 06T18:00",
    ]
    options = "{at_night} --wait 12h --count {each(1, 3)}"
    run = ask("--json {options}")
    expect later_in(run) == morning
    expect run.exit_code == 1 and run.stdout.contains(`"outcome":"none_available"`)
    expect ask(options).stdout.contains("whole visit.\n\nIf you can wait:\n\n1. A Pharmacy")
    expect ask(options).stdout.contains("ago.\n\n2. B Pharmacy")

    Peers.shops[2] = in_london("C", 3_336)
    with_open = ask("--json {options}")
    expect ids_in(with_open) == ["C"] and with_open.exit_code == 0
    expect later_in(with_open) == morning[..2]
  })
}

test "the feed can put a later choice off, or rule it out so that another is worth it" {
  var shops = shut_for_the_night()
  shops[0].changes.push(change("closure", "2027-03-06T08:00:00Z", "2027-03-06T09:20:30Z"))
  shops[1].changes.push(`"type": "closure", "from": "2027-03-05T12:00:00Z"`)
  in_town(shops, () => {
    expect later_in(ask("--json {at_night} --wait 12h")) == [
      "A 06T09:15 06T09:21 06T13:00",
      "C 06T07:46 06T08:00 06T18:00",
      "F 06T05:28 06T07:00 06T18:00",
    ]
  })
}

test "an opening is skipped if the pharmacist leaves before the visit is over" {
  changes = [change("pharmacist_absence", "2027-03-05T14:10:00Z", "2027-03-05T15:00:00Z")]
  in_town([Shop { ..with_lunch(), changes }], () => {
    options = "--at 2027-03-05T13:30:00Z --wait 2h"
    expect later_in(ask("--json {options}")) == ["A 05T14:54 05T15:00 05T18:00"]

    at_two = "arrive Fri 5 Mar 14:00 GMT.\n   Closes Fri 5 Mar 18:00 GMT"
    expect ask("{options} --visit 10m").stdout
      .contains("{at_two}, but this service stops Fri 5 Mar 14:10 GMT.")

    Peers.shops[0].services = `[{"name": "prescriptions", "needs_pharmacist": false}]`
    expect ask(options).stdout.contains("{at_two}.")
  })
}

test "a wait can span holidays, and counts elapsed time across a clock change" {
  holidays: List<Text> = [
    `{"date": "2027-12-25"}`,
    `{"date": "2027-12-26"}`,
    `{"date": "2027-12-27", "hours": [{"from": "10:00", "to": "12:00"}]}`,
  ]
  in_town([with_lunch(holidays)], () => {
    expect later_in(ask("--json --at 2027-12-24T17:45:00Z --wait 168h"))
      == ["A 27T09:54 27T10:00 27T12:00"]
    expect ask("--at 2027-03-27T22:00:00Z --wait 10h").stdout
      .contains("Leave Sun 28 Mar 08:54 BST, and arrive Sun 28 Mar 09:00 BST.")
  })
}

test "a later choice's 7 days count from its own arrival" {
  changes: List<Text> = [
    change("closure", "2027-03-05T12:00:00Z", "2027-03-11T22:00:00Z"),
    `"type": "closure", "from": "2027-03-15T12:00:00Z"`,
  ]
  in_town([Shop { ..in_london("A", 111), changes }], () => {
    expect later_in(ask("--json {at_night} --wait 168h")) == ["A 11T21:54 11T22:00 15T12:00"]

    Peers.shops[0].changes.truncate(1)
    expect later_in(ask("--json {at_night} --wait 168h")) == ["A 11T21:54 11T22:00 never"]
  })
}

test "a city of shut pharmacies takes one call to the feed" {
  set_time_limit(120s)
  Peers.page_size = 1_001
  in_town(shut_city(1_000) + [Shop { ..far_and_open(), feed_delay: 2.5s }], () => {
    (run, waited) = timed(() => ask("--json {at_night} --wait 12h"))
    expect ids_in(run) == ["F"] and later_in(run) == ["a000 06T08:54 06T09:00 06T13:00"]
    expect run.stdout.count(`"status":"confirmed"`) == 2
    expect waited < 10s and Peers.ids_asked == ["F", "a000"]
  })
}

// These would open at noon, and it takes 2.5 seconds for each 25 to learn that they won't.
fn closed_city(size: Size) -> List<Shop> {
  hours = daily("12:00", "18:00")
  shut_city(size).map(shop => closed(Shop { ..shop, hours, confirmed_at: none }))
}

test "later choices get no more than the feed's minute" {
  set_time_limit(120s)
  Peers.page_size = 1_000
  in_town(closed_city(700) + [far_and_open()], () => {
    (run, waited) = timed(() => ask("--json {at_night} --wait 24h"))
    reply = answer_in(run)
    expect 60s <= waited < 60.1s and run.exit_code == 0
    expect statuses_in(run) == [("F", :unconfirmed)]
    expect (reply.later else []).map(each => each.details.value.status) == [:unconfirmed]
    expect reply.warnings
      == ["The changes feed couldn't be read, so call before you go (time ran out)."]
  })
}

test "a suggestion that lapses during calls about later choices is replaced, even after 45 seconds" {
  set_time_limit(120s)
  Peers.page_size = 1_000

  // The journey and the visit take 21 minutes.
  changes = [change("closure", "2027-03-01T09:21:{each("01", "50")}Z", "2027-03-09T00:00:00Z")]
  in_town(closed_city(500) + [Shop { ..in_london("S", 200), changes }, far_and_open()], () => {
    run = ask("--json --count 1 --wait 12h")
    expect ids_in(run) == ["F"] and run.stdout.contains(`"warnings":[]`)
  })
}

test "a stand-in isn't looked for unless slow servers have later choices to be asked about" {
  changes = [change("closure", "2027-03-01T09:21:50Z", "2027-03-09T00:00:00Z")]
  lapsing = Shop { ..in_london("S", 200), changes }
  at_noon = in_london("A", 111, daily("12:00", "18:00"))
  shops: List<Shop> = each([lapsing, at_noon], [Shop { ..lapsing, feed_delay: 2.5s }])
  in_town(shops, () => {
    expect ids_in(ask("--json --count 1 --wait 12h")) == ["S"] and Peers.radii_asked == [1_010]
  })
}

test "a pharmacy that opens during calls about later choices is checked before they go on" {
  set_time_limit(120s)
  Peers.page_size = 1_000
  opens = closed(in_london("closed", 300, daily("09:07", "18:00")))
  in_town(closed_city(700) + [in_london("S", 200), opens], () => {
    scenarios.wait(30s)
    expect ids_in(ask("--json --wait 12h")) == ["S"]
  })
}

test "a suggestion that a reply about later choices closes is replaced before they go on" {
  set_time_limit(120s)
  Peers.page_size = 1_000
  var shops = closed_city(500) + [in_london("S", 200), far_and_open()]
  shops[0].news_of_others.push(:change("S", closed_for_good))
  in_town(shops, () => {
    run = ask("--json {at_night} --count 1 --wait 24h")
    expect ids_in(run) == ["F"] and run.stdout.contains(`"warnings":[]`)
  })
}

test "a damaged listing in a stand-in's circle doesn't cost the suggestion" {
  // The journey and the visit take 22 minutes.
  changes: List<Text> = [`"type": "closure", "from": "2027-03-01T09:22:40Z"`]
  b = Shop { ..in_london("B", 556), changes, feed_delay: 1.2s }
  shops = [
    Shop { ..in_london("A", 111, daily("11:00", "13:00")), feed_delay: 1.2s },
    b,
    Shop { ..b, hours: "3", unlisted_below: 2_000 },
  ]
  in_town(shops, () => {
    expect confirmed_in(ask("--json --count 1")) == ["B"]

    run = ask("--json --count 1 --wait 24h")
    expect confirmed_in(run) == ["B"] and later_in(run) == ["A 01T10:54 01T11:00 01T13:00"]
  })
}

// What the directory says of a pharmacy from some circle on, which the narrower ones didn't say.
type Surprise = nothing | damaged | other_hours | first_listed

// Each shop opens or closes a few seconds after the run begins, for someone who walks there.
data Fleeting { distance: Step, opens: Bool, seconds: Seconds, surprise: Surprise, circle: Step }
type Seconds = Int where 0 <= it <= 12

fn Fleeting.listings(self, id: Str, now: Moment, feed_delay: Duration) -> List<Shop> {
  arrival = now + 13m * @distance + 1s * @seconds
  closure = if @opens {
    change("closure", "2027-03-01T00:00:00Z", "{arrival}")
  } else {
    change("closure", "{arrival + 15m}", "2027-03-09T00:00:00Z")
  }

  shop = Shop { id, meters: 750 * @distance, changes: [closure], feed_delay }
  wider = Shop { ..shop, unlisted_below: 1_000 << @circle }
  match @surprise {
    :nothing => [shop]
    :damaged => [shop, Shop { ..wider, hours: "3" }]
    :other_hours => [shop, Shop { ..wider, hours: daily("09:00", "18:00") }]
    :first_listed => [wider]
  }
}

test "whatever the wider circles say, a wait changes no suggestion, and not the exit" (
  plans: [Fleeting; 4],
  fails_beyond: Step,
  feed_half_seconds: Step,
  count: Step,
) {
  Peers.directory_fails_beyond = 1_500 << fails_beyond
  Peers.directory_error = 404
  in_town([], () => {
    // This one gives the feed a later choice to be asked about.
    feed_delay = 500ms * (feed_half_seconds + 1)
    Peers.shops = [Shop { id: "noon", meters: 0, hours: daily("12:00", "18:00"), feed_delay }]
    for index, plan in plans {
      Peers.shops.extend(plan.listings("{index}", Clock.now(), feed_delay))
    }

    options = "--json --by walk --count {max(count, 1)}"
    run = ask("{options} --wait 12h")
    reply = answer_in(run)
    departure = reply.suggestions.first().map(each => each.arrives_at - 1m * each.travel_minutes)
      else Clock.now()
    expect 0s <= Clock.now() - departure < 10ms

    // Neither server is asked the same thing twice.
    expect Set.of(Peers.ids_asked).size == Peers.ids_asked.size
    expect Set.of(Peers.radii_asked).size == Peers.radii_asked.size

    without_wait = ask("{options} --at {departure}")
    expect Answer { ..reply, later: none } == answer_in(without_wait)
    expect run.exit_code == without_wait.exit_code
    expect later_in(run) == later_in(ask("{options} --at {departure} --wait 12h"))
  })
}
