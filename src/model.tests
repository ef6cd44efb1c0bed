// A slow, plain model of the spec, which looks at one minute at a time and calls none of the
// program's code. A generated town is set on a weekend of 2027 when its clocks change.
//
// Minutes and days count from 1970. A `minute` is in UTC, and a `reading` is on a local clock.
import time
import ./fakes { Shop }

const day_minutes = 1440

pub fn moment(minute: Int) -> Moment { Moment.epoch() + 1m * minute }

fn utc(text: Str) -> Int {
  (time.parse("2027-{text}:00Z") else panic("not a time")).seconds() / 60
}

// ## Zones
// These are written out, so that the model doesn't share the program's database. Santiago's clocks
// change at midnight, Lord Howe's by half an hour, and Kathmandu's not at all.

pub table Zone | id: Str               | in_january: Int | in_july: Int | first: Int         | second: Int {
  paris        | "Europe/Paris"        | 60              | 120          | utc("03-28T01:00") | utc("10-31T01:00")
  new_york     | "America/New_York"    | -300            | -240         | utc("03-14T07:00") | utc("11-07T06:00")
  santiago     | "America/Santiago"    | -180            | -240         | utc("04-04T03:00") | utc("09-05T04:00")
  lord_howe    | "Australia/Lord_Howe" | 660             | 630          | utc("04-03T15:00") | utc("10-02T15:30")
  kathmandu    | "Asia/Kathmandu"      | 345             | 345          | utc("02-28T00:00") | utc("12-31T20:00")
}

fn Zone.reading(self, minute: Int) -> Int {
  minute + if @first <= minute < @second { @in_july } else { @in_january }
}

// The readings that a pharmacy has to be open at, to count as open at this minute. In a repeated
// hour, it has to have stayed open since before that hour, or be staying open until it's over.
fn Zone.cautious_readings(self, minute: Int) -> (Int, Int) {
  reading = @reading(minute)
  back = if @in_july < @in_january { @first } else { @second }
  repeated = (@in_july - @in_january).abs()
  if back - repeated <= minute < back { return (@reading(back) - 1, reading) }
  if back <= minute < back + repeated { return (reading, @reading(back - 1)) }
  (reading, reading)
}

pub data Weekend { zone: Zone, is_second: Bool }

pub fn Weekend.clock_change(self) -> Int {
  if @is_second { @zone.second } else { @zone.first }
}

// Counts from the date on which the clocks change.
pub type Day = Int where -2 <= it <= 1

fn Weekend.date(self, day: Int) -> Int { @zone.reading(@clock_change()) / day_minutes + day }

// ## Pharmacies
// An hour and its minutes are drawn apart, so that times often coincide.

pub type Hour = Int where 0 <= it <= 23
pub type Minute = Int where 0 <= it <= 59
pub data Time { hour: Hour, minute: Minute }

pub fn Time.minutes(self) -> Int { @hour * 60 + @minute }

// A time that's counted from the clock change itself.
pub data When { day: Day, time: Time }

pub fn Weekend.minute(self, at: When) -> Int {
  @clock_change() + at.day * day_minutes + at.time.minutes()
}

// Equal times stand for the whole day.
pub data Shift { from: Time, to: Time }
pub data Weekly { day: Day, shift: Shift }

pub table Kind         | stops_service: Bool | word: Str            | extra: Str {
  closure              | true                | "closure"            | ""
  absence              | false               | "pharmacist_absence" | ""
  suspension           | true                | "suspension"         | `, "service": "prescriptions"`
  untidy_suspension    | true                | "suspension"         | `, "service": " Prescriptions "`
  other_suspension     | false               | "suspension"         | `, "service": "prescriptions by post"`
  closure_naming_other | true                | "closure"            | `, "service": "flu"`
}

pub data Event { kind: Kind, start: When, length: Time }

pub table Offer | services: Str {
  by_pharmacist | `[{"name": "flu", "needs_pharmacist": false}, {"name": "prescriptions"}]`
  by_anyone     | `[{"name": "flu"}, {"name": "PRESCRIPTIONS ", "needs_pharmacist": false}]`
  both_ways     | `[{"name": "prescriptions", "needs_pharmacist": false}, {"name": "prescriptions"}]`
  not_offered   | `[{"name": "prescriptions by post"}]`
}

// In steps of 500 m, so that many are at the edge of a circle, or a meter outside it.
pub type Distance = Int where 0 <= it <= 18

pub data Plan {
  distance: Distance = 0,
  is_just_beyond: Bool = false,
  other_zone: Zone? = none,
  offer: Offer = :by_pharmacist,
  daily: Shift,
  extra: Weekly? = none,
  lunch: Weekly? = none,
  holidays: Map<Day, Shift?> = Map(),
  events: (Event?, Event?) = (none, none),
  is_listed_twice: Bool = false,
}

fn Plan.meters(self) -> Int {
  @distance * 500 + if @is_just_beyond { 1 } else { 0 }
}

fn Plan.zone(self, weekend: Weekend) -> Zone { @other_zone else weekend.zone }
fn Plan.event_list(self) -> List<Event> { [@events.0, @events.1].filter_map(event => event) }

fn time_at(reading: Int) -> Time { Time { hour: reading / 60 % 24, minute: reading % 60 } }

// Pharmacies whose hours or break begin or end at each half hour near the clock change.
pub fn around_clock_change(weekend: Weekend) -> List<Plan> {
  all_day = Shift { from: time_at(0), to: time_at(0) }
  var plans = List<Plan>()
  for minutes in -60..=60 by 30 {
    edge = weekend.zone.reading(weekend.clock_change()) + minutes
    for start in [edge - 180, edge] {
      shift = Shift { from: time_at(start), to: time_at(start + 180) }
      lunch = Weekly { day: start / day_minutes - weekend.date(0), shift }
      plans.extend([Plan { daily: shift }, Plan { daily: all_day, lunch }])
    }
  }

  plans
}

// ## What the spec says

fn Shift.has(self, date: Int, reading: Int) -> Bool {
  from = @from.minutes()
  to = @to.minutes()
  since_midnight = reading - date * day_minutes
  if from == to { return 0 <= since_midnight < day_minutes }
  from <= since_midnight and since_midnight < if from < to { to } else { to + day_minutes }
}

fn Weekly.has(self, weekend: Weekend, date: Int, reading: Int) -> Bool {
  date % 7 == weekend.date(@day) % 7 and @shift.has(date, reading)
}

fn Plan.holiday(self, weekend: Weekend, date: Int) -> Shift?? {
  @holidays.get(try Day.of(date - weekend.date(0)))
}

fn Plan.is_scheduled(self, weekend: Weekend, reading: Int) -> Bool {
  today = reading / day_minutes
  dates = [today - 1, today]
  if @lunch is some(lunch) and dates.any(date => lunch.has(weekend, date, reading)) { return false }
  dates.any(date => {
    if @holiday(weekend, date) is some(hours) {
      return hours is some(shift) and shift.has(date, reading)
    }

    is_shut_for_holiday = @holiday(weekend, today) is some(hours) and hours is none
    not is_shut_for_holiday
      and (@daily.has(date, reading)
        or (@extra is some(extra) and extra.has(weekend, date, reading)))
  })
}

fn Plan.has_event(self, weekend: Weekend, minute: Int, counts: fn(Kind) -> Bool) -> Bool {
  [@events.0, @events.1].any(slot => {
    slot is some(event)
      and counts(event.kind)
      and 0 <= minute - weekend.minute(event.start) <= event.length.minutes()
  })
}

fn Plan.is_open(self, weekend: Weekend, minute: Int) -> Bool {
  (first, last) = @zone(weekend).cautious_readings(minute)
  not @has_event(weekend, minute, kind => kind.word == "closure")
    and every reading in first..=last { @is_scheduled(weekend, reading) }
}

fn Plan.serves(self, weekend: Weekend, minute: Int) -> Bool {
  @offer != :not_offered
    and @is_open(weekend, minute)
    and not @has_event(weekend, minute, kind => kind.stops_service)
    and (@offer == :by_anyone or not @has_event(weekend, minute, kind => kind == :absence))
}

pub table Mode | meters_per_hour: Int | extra_minutes: Int {
  walk         | 4_500                | 0
  bike         | 15_000               | 2
  drive        | 30_000               | 5
}

fn Mode.minutes_for(self, meters: Int) -> Int {
  var minutes = 0
  while minutes * @meters_per_hour * 10 < meters * 13 * 60 { minutes += 1 }
  minutes + @extra_minutes
}

pub data Request { departure: Int, mode: Mode, visit_minutes: Int, within_km: Int, count: Size }

pub data Expected {
  id: Text,
  distance_m: Int,
  travel_minutes: Int,
  arrives_at: Moment,
  closes_at: Moment?,
  service_until: Moment?,
}

fn first_minute_without(arrival: Int, holds: fn(Int) -> Bool) -> Moment? {
  for minute in arrival..arrival + 7 * day_minutes {
    if not holds(minute) { return moment(minute) }
  }

  none
}

// Returns the visit for someone who leaves at this minute, if it works.
fn Plan.visit(self, weekend: Weekend, id: Str, request: Request, departure: Int) -> Expected? {
  travel_minutes = request.mode.minutes_for(@meters())
  arrival = departure + travel_minutes
  is_served = every minute in arrival..arrival + request.visit_minutes { @serves(weekend, minute) }
  if @meters() > request.within_km * 1_000 or not is_served { return none }
  Expected {
    id,
    distance_m: @meters(),
    travel_minutes,
    arrives_at: moment(arrival),
    closes_at: first_minute_without(arrival, minute => @is_open(weekend, minute)),
    service_until: first_minute_without(arrival, minute => @serves(weekend, minute)),
  }
}

pub fn suggestions(weekend: Weekend, plans: [Plan], request: Request) -> List<Expected> {
  var found = List<Expected>()
  for index, plan in plans {
    found.push(plan.visit(weekend, id_at(index), request, request.departure) else continue)
  }

  found.sorted_by(each => (each.distance_m, each.id[..])).first_items(request.count)
}

fn Expected.is_as_good_as(self, other: Expected) -> Bool {
  @distance_m <= other.distance_m and @arrives_at <= other.arrives_at
}

// Returns each later choice, and when to leave for it.
pub fn later_choices(
  weekend: Weekend,
  plans: [Plan],
  request: Request,
  wait_minutes: Int,
) -> List<(Expected, Moment)> {
  var possible = List<(Expected, Moment)>()
  for index, plan in plans {
    for departure in request.departure..=request.departure + wait_minutes {
      visit = plan.visit(weekend, id_at(index), request, departure) else continue
      if departure > request.departure { possible.push((visit, moment(departure))) }
      break
    }
  }

  suggested = suggestions(weekend, plans, request)
  worth_it = possible.filter(((visit, _)) => {
    not suggested.any(other => other.is_as_good_as(visit)) and not possible.any(((other, _)) => {
      other.is_as_good_as(visit) and (other.id < visit.id or not visit.is_as_good_as(other))
    })
  })

  worth_it.sorted_by(((visit, _)) => visit.distance_m)
}

// ## The short answer

table Zone.abbreviation(self, is_july: Bool) -> Str {
  :paris     | false => "CET"
  :paris     | true  => "CEST"
  :new_york  | false => "EST"
  :new_york  | true  => "EDT"
  :santiago  | false => "-03"
  :santiago  | true  => "-04"
  :lord_howe | false => "+11"
  :lord_howe | true  => "+1030"
  :kathmandu | _     => "+0545"
}

fn Zone.clock(self, at: Moment) -> Text {
  minute = at.seconds() / 60
  reading = @reading(minute)
  date = time.date(moment(reading))
  weekday = "ThuFriSatSunMonTueWed"[3 * (reading / day_minutes % 7)..][..3]
  month = "JanFebMarAprMayJunJulAugSepOctNovDec"[3 * (date.month - 1)..][..3]
  abbreviation = @abbreviation(@first <= minute < @second)
  "{weekday} {date.day} {month} {time_at(reading).text()} {abbreviation}"
}

fn Expected.short_line(self, weekend: Weekend, plans: [Plan], departure: Moment?) -> Text {
  index = @id.cut('-').1?.to_int() else panic("an id ends with its plan's index")
  zone = plans[index].zone(weekend)
  tenths = (@distance_m + 50) / 100
  var parts: List<Text> = [
    if @distance_m < 1_000 { "{@distance_m} m" } else { "{tenths / 10}.{tenths % 10} km" },
  ]
  if departure is some(at) { parts.push("leave {zone.clock(at)}") }
  parts.push(@service_until.map(at => "until {zone.clock(at)}") else "for at least 7 days")
  "{@id} Pharmacy, {@distance_m} North Road: {parts.join(", ")}."
}

pub fn short_answer(
  weekend: Weekend,
  plans: [Plan],
  request: Request,
  suggested: [Expected],
  later: [(Expected, Moment)],
) -> Text {
  var message = "", number = 0
  for visit in suggested {
    number += 1
    message += "{number}. {visit.short_line(weekend, plans, none)}\n"
  }

  if number == 0 {
    message += "No pharmacy within {request.within_km}.0 km has that service for the whole visit.\n"
  }

  if not later.is_empty() { message += "If you can wait:\n" }
  for (visit, departure) in later {
    number += 1
    message += "{number}. {visit.short_line(weekend, plans, departure)}\n"
  }

  message
}

// ## What the servers say

// Ids aren't in the directory's order, so that a tie shows which of the two decides it.
fn id_at(index: Int) -> Text { "{2 - index % 3}-{index}" }

fn Time.text(self) -> Text { "{@hour.zero_pad(2)}:{@minute.zero_pad(2)}" }

fn Shift.fields(self) -> Text {
  if @from == @to { return `"from": "00:00", "to": "24:00"` }
  "\"from\": \"{@from.text()}\", \"to\": \"{@to.text()}\""
}

const day_names: [Str; 7] = ["thu", "fri", "sat", "sun", "mon", "tue", "wed"]

fn Weekly.entry(self, weekend: Weekend) -> Text {
  "\{\"days\": [\"{day_names[weekend.date(@day) % 7]}\"], {@shift.fields()}\}"
}

fn Event.fields(self, weekend: Weekend) -> Text {
  start = weekend.minute(@start)
  fakes.change(@kind.word, "{moment(start)}", "{moment(start + @length.minutes() + 1)}")
    + @kind.extra
}

fn Plan.shop(self, weekend: Weekend, id: Str) -> Shop {
  var weekly: List<Text> = ["\{\"days\": {fakes.every_day}, {@daily.fields()}\}"]
  if @extra is some(extra) { weekly.push(extra.entry(weekend)) }
  breaks: List<Text> = if @lunch is some(lunch) { [lunch.entry(weekend)] } else { [] }
  holidays = @holidays.map((day, hours) => {
    periods = hours.map(shift => "\{{shift.fields()}\}") else ""
    date = time.date(moment(weekend.date(day) * day_minutes))
    "\{\"date\": \"{date}\", \"hours\": [{periods}]\}"
  })

  Shop {
    id,
    meters: @meters(),
    time_zone: @zone(weekend).id,
    hours: fakes.hours_of(weekly, breaks, holidays),
    services: @offer.services,
    changes: @event_list().map(event => event.fields(weekend)),
  }
}

pub fn shops(weekend: Weekend, plans: [Plan]) -> List<Shop> {
  var listed = List<Shop>()
  for index, plan in plans {
    shop = plan.shop(weekend, id_at(index))
    if plan.is_listed_twice { listed.insert(0, shop) }
    listed.push(shop)
  }

  listed
}
