// A slow, plain model of the spec, which looks at one minute at a time and calls none of the
// program's code. Generated towns are set in the week of Monday 2027-03-01, with no clock change.
import ./fakes { Shop }

// Times are drawn on a coarse grid, so that they often coincide.
pub type Day = Int where 0 <= it <= 3
pub type Slot = Int where 0 <= it <= 7
pub type Slots = Int where 1 <= it <= 7
type Distance = Int where 0 <= it <= 6

const slot_minutes = 180
const day_minutes = 1440
const day_names: [Str; 7] = ["mon", "tue", "wed", "thu", "fri", "sat", "sun"]

pub data Shift { from: Slot, length: Slots }
pub data Weekly { day: Day, shift: Shift }
pub type Kind = closure | pharmacist_absence | suspension
pub data Event { kind: Kind, day: Day, shift: Shift }

pub data Plan {
  distance: Distance,
  needs_pharmacist: Bool,
  daily: Shift,
  extra: Weekly?,
  lunch: Weekly?,
  holidays: Map<Day, Shift?>,
  events: (Event?, Event?),
}

// Minutes count from Monday's midnight in the town.
pub fn moment(minute: Int) -> Moment { Moment.from_seconds(1_803_855_600) + 1m * minute }
pub fn minute_at(day: Day, slot: Slot) -> Int { day * day_minutes + slot * slot_minutes }

// ## What the spec says

fn Shift.has(self, day: Int, minute: Int) -> Bool {
  0 <= minute - day * day_minutes - @from * slot_minutes < @length * slot_minutes
}

fn Weekly.has(self, day: Int, minute: Int) -> Bool {
  day.floor_mod(7) == @day and @shift.has(day, minute)
}

fn Plan.holiday(self, day: Int) -> Shift?? { @holidays.get(try Day.of(day)) }

fn Plan.has_event(self, kind: Kind, minute: Int) -> Bool {
  [@events.0, @events.1].any(
    slot => slot is some(event) and event.kind == kind and event.shift.has(event.day, minute)
  )
}

fn Plan.is_open(self, minute: Int) -> Bool {
  if @has_event(:closure, minute) { return false }

  today = minute / day_minutes
  days = [today - 1, today]
  if @lunch is some(lunch) and days.any(day => lunch.has(day, minute)) { return false }
  days.any(day => {
    if @holiday(day) is some(hours) { return hours is some(shift) and shift.has(day, minute) }
    @holiday(today) is none
      and (@daily.has(day, minute) or (@extra is some(extra) and extra.has(day, minute)))
  })
}

fn Plan.serves(self, minute: Int) -> Bool {
  @is_open(minute)
    and not @has_event(:suspension, minute)
    and not (@needs_pharmacist and @has_event(:pharmacist_absence, minute))
}

// Each step of distance is 1,500 m, which is a walk of 26 minutes.
fn Plan.meters(self) -> Int { @distance * 1_500 }

pub data Expected { id: Text, arrives_at: Moment, closes_at: Moment?, service_until: Moment? }

fn first_minute_without(arrival: Int, holds: fn(Int) -> Bool) -> Moment? {
  for minute in arrival..arrival + 7 * day_minutes {
    if not holds(minute) { return moment(minute) }
  }

  none
}

// Every usable pharmacy, nearest first.
pub fn usable(plans: [Plan], departure: Int, visit_minutes: Int) -> List<Expected> {
  var found = List<Expected>()
  for distance in 0..=6 {
    for index, plan in plans {
      arrival = departure + 26 * distance
      if plan.distance != distance { continue }
      if not (every minute in arrival..arrival + visit_minutes { plan.serves(minute) }) { continue }
      found.push(Expected {
        id: index.zero_pad(4),
        arrives_at: moment(arrival),
        closes_at: first_minute_without(arrival, minute => plan.is_open(minute)),
        service_until: first_minute_without(arrival, minute => plan.serves(minute)),
      })
    }
  }

  found
}

// ## What the servers say

fn Shift.fields(self) -> Text {
  "\"from\": \"{(@from * 3).zero_pad(2)}:00\", \"to\": \"{((@from + @length) * 3 % 24).zero_pad(2)}:00\""
}

fn Weekly.entry(self) -> Text { "\{\"days\": [\"{day_names[@day]}\"], {@shift.fields()}\}" }

fn Event.fields(self) -> Text {
  start = minute_at(@day, @shift.from)
  end = start + @shift.length * slot_minutes
  fakes.change(@kind.name, "{moment(start)}", "{moment(end)}") + `, "service": "prescriptions"`
}

fn Plan.shop(self, id: Str) -> Shop {
  var weekly: List<Text> = ["\{\"days\": {fakes.every_day}, {@daily.fields()}\}"]
  if @extra is some(extra) { weekly.push(extra.entry()) }
  breaks = @lunch?.entry() else ""
  holidays = @holidays.map((day, hours) => {
    periods = hours.map(shift => "\{{shift.fields()}\}") else ""
    "\{\"date\": \"2027-03-0{day + 1}\", \"hours\": [{periods}]\}"
  })

  Shop {
    id,
    meters: @meters(),
    fields: "\"hours\": \{\"weekly\": [{weekly.join(",")}], \"breaks\": [{breaks}], \"holidays\": [{holidays.join(",")}]\}",
    services: "[\{\"name\": \"prescriptions\", \"needs_pharmacist\": {@needs_pharmacist}\}]",
    changes: [@events.0, @events.1].filter_map(event => event?.fields()),
  }
}

pub fn shops(plans: [Plan]) -> List<Shop> {
  List.filled_by(plans.size, index => plans[index].shop(index.zero_pad(4)))
}
