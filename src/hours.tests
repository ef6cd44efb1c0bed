import tzdata

// Returns the end of the opening at `at`, in local time, or "closed".
fn closing(hours_json: Str, at: Str, zone_name: Str = "Europe/London") -> Text {
  local_zone = tzdata.load(zone_name) else panic("no such zone")
  start = time.parse(at) else panic("not a time")
  timeline = json.decode<Hours>(hours_json).timeline(local_zone, Span { start, end: start + 48h })
  end = timeline.available_until(start)
  if end == start { "closed" } else { local_zone.format("%a %H:%M %Z", end) }
}

// 2027-03-05 is a Friday.
const friday_night = `"weekly": [{"days": ["fri"], "from": "20:00", "to": "02:00"}]`

test "weekly hours are in the pharmacy's own zone" {
  hours = `{"weekly": [{"days": ["mon", "fri"], "from": "09:00", "to": "18:00"}]}`
  expect closing(hours, "2027-03-05T08:59:59Z") == "closed"
  expect closing(hours, "2027-03-05T09:00:00Z") == "Fri 18:00 GMT"
  expect closing(hours, "2027-03-05T18:00:00Z") == "closed"
  expect closing(hours, "2027-03-04T12:00:00Z") == "closed"
  expect closing(hours, "2027-03-04T21:00:00Z", "Pacific/Auckland") == "Fri 18:00 NZDT"
}

test "hours run past midnight" {
  expect closing("\{{friday_night}\}", "2027-03-05T23:00:00Z") == "Sat 02:00 GMT"
  expect closing("\{{friday_night}\}", "2027-03-06T01:00:00Z") == "Sat 02:00 GMT"
  expect closing("\{{friday_night}\}", "2027-03-05T01:00:00Z") == "closed"
}

test "yesterday's hours count, even if it's already tomorrow in UTC" {
  hours = `{"weekly": [{"days": ["fri"], "from": "22:00", "to": "21:00"}]}`
  expect closing(hours, "2027-03-06T20:00:00-05:00", "America/New_York") == "Sat 21:00 EST"
}

test "a day may have several breaks, and a holiday several periods" {
  periods = `[{"days": ["fri"], "from": "21:00", "to": "21:30"}, {"days": ["fri"], "from": "23:00", "to": "23:30"}]`
  expect closing("\{{friday_night}, \"breaks\": {periods}\}", "2027-03-05T22:00:00Z")
    == "Fri 23:00 GMT"

  holiday = friday_night_except("\{\"date\": \"2027-03-05\", \"hours\": {periods}\}")
  expect closing(holiday, "2027-03-05T22:00:00Z") == "closed"
  expect closing(holiday, "2027-03-05T23:00:00Z") == "Fri 23:30 GMT"
}

test "a break closes the doors, even on a holiday" {
  hours = """
    \{
      "weekly": [\{"days": ["fri"], "from": "09:00", "to": "18:00"\}],
      "breaks": [\{"days": ["fri"], "from": "13:00", "to": "14:00"\}],
      "holidays": [\{"date": "2027-03-12", "hours": [\{"from": "10:00", "to": "16:00"\}]\}]
    \}
    """
  expect closing(hours, "2027-03-05T12:00:00Z") == "Fri 13:00 GMT"
  expect closing(hours, "2027-03-05T13:30:00Z") == "closed"
  expect closing(hours, "2027-03-05T14:00:00Z") == "Fri 18:00 GMT"
  expect closing(hours, "2027-03-12T09:30:00Z") == "closed"
  expect closing(hours, "2027-03-12T13:30:00Z") == "closed"
  expect closing(hours, "2027-03-12T14:00:00Z") == "Fri 16:00 GMT"
}

fn friday_night_except(holidays: Str) -> Text { "\{{friday_night}, \"holidays\": [{holidays}]\}" }

test "a holiday with no hours cancels its whole night, and ends the night before at midnight" {
  expect closing(friday_night_except(`{"date": "2027-03-05"}`), "2027-03-06T01:00:00Z") == "closed"
  expect closing(friday_night_except(`{"date": "2027-03-06"}`), "2027-03-05T23:00:00Z")
    == "Sat 00:00 GMT"
}

test "a holiday's own hours run into the next holiday" {
  late = `{"date": "2027-03-05", "hours": [{"from": "22:00", "to": "04:00"}]}`
  hours = friday_night_except(late + `, {"date": "2027-03-06"}`)
  expect closing(hours, "2027-03-05T23:00:00Z") == "Sat 04:00 GMT"
}

type DayOfWeek = Int where 0 <= it <= 6

test "listing the usual hours for a holiday changes nothing" (
  first: Period,
  others: List<Period>,
  days: Set<DayOfWeek>,
) {
  periods = [first] + others
  weekly = periods.map(each => WeeklyPeriod { days: Weekday.all, from: each.from, to: each.to })
  start = time.parse("2027-12-20T00:00:00Z") else panic("not a time")
  holidays = days.keys().map(day => Holiday { date: time.date(start + 24h * day), hours: periods })
  london = tzdata.load("Europe/London") else panic("no such zone")
  week = Span { start, end: start + 24h * 7 }
  expect Hours { weekly, holidays }.timeline(london, week)
    == Hours { weekly }.timeline(london, week)
}

fn saturday_night_until(to: Str) -> Text {
  `{"weekly": [{"days": ["sat"], "from": "20:00", "to": "TO"}]}`.replace("TO", to)
}

// London skips 01:00 to 02:00 on 2027-03-28, and repeats it on 2027-10-31.
test "a closing time that the clocks skip comes as they jump" {
  expect closing(saturday_night_until("01:00"), "2027-03-27T23:00:00Z") == "Sun 02:00 BST"
  expect closing(saturday_night_until("01:30"), "2027-03-27T23:00:00Z") == "Sun 02:00 BST"
  expect closing(saturday_night_until("06:00"), "2027-03-27T23:00:00Z") == "Sun 06:00 BST"
}

test "a time that the clocks repeat is read cautiously" {
  expect closing(saturday_night_until("01:30"), "2027-10-30T22:00:00Z") == "Sun 01:30 BST"

  early = `{"weekly": [{"days": ["sun"], "from": "01:30", "to": "06:00"}]}`
  expect closing(early, "2027-10-31T01:45:00+01:00") == "closed"
  expect closing(early, "2027-10-31T01:45:00Z") == "Sun 06:00 GMT"

  paused = `{"weekly": [{"days": ["sun"], "from": "00:00", "to": "06:00"}], `
    + `"breaks": [{"days": ["sun"], "from": "01:15", "to": "01:45"}]}`
  expect closing(paused, each("2027-10-31T01:30:00+01:00", "2027-10-31T01:30:00Z")) == "closed"
}

test "periods that touch at a repeated time leave no gap" {
  hours = `{"weekly": [{"days": ["sun"], "from": "01:30", "to": "06:00"}, `
    + `{"days": ["sat"], "from": "20:00", "to": "01:30"}]}`
  expect closing(hours, "2027-10-30T22:00:00Z") == "Sun 06:00 GMT"
}

test "hours that could be read in two ways, or in none, are refused" {
  expect json.try_decode<Hours>(saturday_night_until("24:00")) is not none
  expect json.try_decode<Hours>(saturday_night_until(each("20:00", "24:01", "9pm", ""))) is none

  twice = friday_night_except(`{"date": "2027-03-05"}, {"date": "2027-03-05"}`)
  expect json.try_decode<Hours>(twice) is none
}

test "hours agree however they're ordered or grouped, but not if any part differs" {
  written = `{"weekly": [{"days": ["mon", "tue"], "from": "09:00", "to": "18:00"}], `
    + `"breaks": [{"days": ["wed"], "from": "13:00", "to": "14:00"}], `
    + `"holidays": [{"date": "2027-12-25"}, {"date": "2027-12-26"}]}`
  hours = json.decode<Hours>(written)
  for (part, replacement, agrees) in [
    (`"mon", "tue"`, `"tue", "mon"`, true),
    (`"mon", "tue"`, `"tue"], "from": "09:00", "to": "18:00"}, {"days": ["mon"`, true),
    (`25"}, {"date": "2027-12-26`, `26"}, {"date": "2027-12-25`, true),
    ("tue", "fri", false),
    ("09:00", "10:00", false),
    ("14:00", "15:00", false),
    ("12-26", "12-27", false),
    (`12-26"`, `12-26", "hours": [{"from": "10:00", "to": "12:00"}]`, false),
  ] {
    expect hours.agrees_with(json.decode<Hours>(written.replace(part, replacement))) == agrees
  }
}
