// Compares the whole command with the slow model in model.tests.
import server/scenarios { Peers }
import ../answer { Suggestion }
import ../fakes { Town }
import ../main { answer_in, ask, in_town }
import ../model
import ../shops { Few, Minutes }

with scenarios
with Peers = Town {}

fn as_in_model(suggestion: Suggestion) -> model.Expected {
  model.Expected {
    id: suggestion.id,
    distance_m: suggestion.distance_m,
    travel_minutes: suggestion.travel_minutes,
    arrives_at: suggestion.arrives_at,
    closes_at: suggestion.closes_at,
    service_until: suggestion.service_until,
  }
}

fn compare_with_model(
  weekend: model.Weekend,
  plans: [model.Plan],
  request: model.Request,
  wait_minutes: Int? = none,
) {
  options = "--by {request.mode.name} --within {request.within_km} --count {request.count}"
    + " --visit {request.visit_minutes}m --at {model.moment(request.departure)}"
    + (wait_minutes.map(minutes => " --wait {minutes}m") else "")
  run = ask("--json {options}")
  reply = answer_in(run)
  expected = model.suggestions(weekend, plans, request)
  expect reply.suggestions.map(as_in_model) == expected
  expect run.exit_code == if expected.is_empty() { 1 } else { 0 }

  later = reply.later.map(all => all.map(each => (as_in_model(each.details.value), each.leaves_at)))
  worth_it = wait_minutes.map(minutes => model.later_choices(weekend, plans, request, minutes))
  expect later == worth_it

  short = ask("--short {options}")
  expect short.stdout == model.short_answer(weekend, plans, request, expected, worth_it else [])
  expect short.exit_code == run.exit_code
}

type Reach = Int where 1 <= it <= 10

test "matches a minute-by-minute model" (
  weekend: model.Weekend,
  plans: List<model.Plan>,
  leaves: model.When,
  mode: model.Mode,
  visit_minutes: Minutes,
  within_km: Reach,
  count: Few,
) {
  request = model.Request {
    departure: weekend.minute(leaves),
    mode,
    visit_minutes,
    within_km,
    count,
  }

  in_town(model.shops(weekend, plans), () => compare_with_model(weekend, plans, request))
}

type WaitHours = Int where 0 <= it <= 167

test "matches the model with a wait, which changes no suggestion" (
  weekend: model.Weekend,
  plans: List<model.Plan>,
  leaves: model.When,
  mode: model.Mode,
  visit_minutes: Minutes,
  within_km: Reach,
  count: Few,
  wait: (WaitHours, model.Minute),
) {
  request = model.Request {
    departure: weekend.minute(leaves),
    mode,
    visit_minutes,
    within_km,
    count,
  }

  // One near suggestion leaves no later choices, so the town is also tried without any.
  shut = plans.filter(plan => model.suggestions(weekend, [plan], request).is_empty())
  for town in [plans, shut] {
    in_town(model.shops(weekend, town), () => {
      compare_with_model(weekend, town, request, wait_minutes: 60 * wait.0 + wait.1 + 1)
    })
  }
}

test "later choices match the model around a clock change" {
  weekend = model.Weekend { zone: each(model.Zone.all), is_second: each(false, true) }
  departure = weekend.clock_change() - 61
  request = model.Request { departure, mode: :walk, visit_minutes: 45, within_km: 1, count: 1 }
  in_town([], () => {
    // They're all in one place, where only the soonest would be given.
    for plan in model.around_clock_change(weekend) {
      Peers.shops = model.shops(weekend, [plan])
      compare_with_model(weekend, [plan], request, wait_minutes: 121)
    }
  })
}

// Generated times seldom land inside a skipped or repeated hour, so these are placed there.
test "matches the model for hours and breaks that begin or end around a clock change" {
  weekend = model.Weekend { zone: each(model.Zone.all), is_second: each(false, true) }
  plans = model.around_clock_change(weekend)
  in_town(model.shops(weekend, plans), () => {
    for minutes in [-90, -61, -45, -1, 0, 29, 60] {
      departure = weekend.clock_change() + minutes
      request = model.Request {
        departure,
        mode: :walk,
        visit_minutes: 1,
        within_km: 1,
        count: plans.size,
      }

      compare_with_model(weekend, plans, request)
    }
  })
}
