import time
import ./hours { ClockTime, Holiday, Hours, Period, WeeklyPeriod }
import ./service { Service }
import ./travel { Place }

fn gathered(take pharmacies: List<Pharmacy>) -> List<Pharmacy> {
  var catalog = Catalog()
  catalog.add_circle(Circle { pharmacies })
  catalog.pharmacies.values()
}

fn quay() -> Pharmacy {
  Pharmacy {
    id: "a",
    name: "Quay",
    address: "1 Quay Street",
    location: Place { lat: 0.0, lon: 0.0 },
    time_zone: "UTC",
    services: [Service { name: "flu" }, Service { name: "rx" }],
    hours: Hours { weekly: [] },
  }
}

test "the same services in another order are no disagreement" {
  expect gathered([quay(), Pharmacy { ..quay(), services: quay().services.reversed() }]).size == 1
}

test "the directory's order doesn't decide which name or address is shown" {
  other = each(Pharmacy { ..quay(), name: "The Quay" }, Pharmacy { ..quay(), address: "Quay St" })
  expect gathered([quay(), other]) == [quay()] and gathered([other, quay()]) == [quay()]
}

table Spelling | text: Str {
  flu          | "flu"
  loud_flu     | " FLU"
  rx           | "rx"
  pasted_rx    | "Rx\u{200b}"
}

fn offering(entries: [(Spelling, Bool)]) -> Pharmacy {
  services =
    entries.map(((name, needs_pharmacist)) => Service { name: name.text, needs_pharmacist })
  Pharmacy { ..quay(), services }
}

test "services agree exactly when no search could tell them apart" (
  first: List<(Spelling, Bool)>,
  second: List<(Spelling, Bool)>,
) {
  (one, other) = (offering(first), offering(second))
  are_alike = ["flu", "rx"].all(name => one.service_named(name) == other.service_named(name))
  expect (gathered([one, other]).size == 1) == are_alike
}

type Part = weekly | breaks | holidays

fn from_eight_until(minutes: Int, part: Part) -> Pharmacy {
  (from, to) = (ClockTime { minutes: 8 * 60 }, ClockTime { minutes })
  period = WeeklyPeriod { days: [:mon], from, to }
  holiday = Holiday { date: time.date(Moment.epoch()), hours: [Period { from, to }] }
  hours = match part {
    :weekly => Hours { weekly: [period] }
    :breaks => Hours { weekly: [], breaks: [period] }
    :holidays => Hours { weekly: [], holidays: [holiday] }
  }

  Pharmacy { ..quay(), hours }
}

test "periods agree exactly when they end together, however midnight is written" {
  part = each(Part.all)
  (one, other) = (each(0, 1, 1439, 1440), each(0, 1, 1439, 1440))
  kept = gathered([from_eight_until(one, part), from_eight_until(other, part)])
  expect (kept.size == 1) == (one % 1440 == other % 1440)
}
