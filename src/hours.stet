// A pharmacy's regular hours, which are written in its local time: weekly hours, holidays that
// replace them, and breaks.
import json { Json }
import time { Date }
import zone { Zone }
import ./timeline { Span, Timeline }

pub type Weekday = mon | tue | wed | thu | fri | sat | sun

const minutes_per_day = 24 * 60

// A time on the local clock, from 00:00 to 24:00.
pub data ClockTime { minutes: Int } where 0 <= minutes <= minutes_per_day

pub ClockTime is Shown {
  fn text(self) -> Text {
    "{(@minutes / 60).zero_pad(2)}:{(@minutes % 60).zero_pad(2)}"
  }
}

pub ClockTime is FromText {
  misfit = "must be a time from 00:00 to 24:00"

  fn read(text: Str) -> ClockTime? {
    if text == "24:00" { return ClockTime { minutes: minutes_per_day } }
    clock = try time.TimeOfDay.parse(text)
    if clock.second != 0 or clock.ms != 0 { return none }
    ClockTime { minutes: clock.hour * 60 + clock.minute }
  }
}

// If `to` is before `from`, it's on the next day. Equal times are refused, since some publishers
// mean "all day" by them and others mean "closed".
pub data Period is Json { from: ClockTime, to: ClockTime }
  where from != to, "must not begin and end at the same time"

// `days` are the days on which the period begins.
pub data WeeklyPeriod is Json { days: List<Weekday>, from: ClockTime, to: ClockTime }
  where from != to, "must not begin and end at the same time"

// With no hours, the pharmacy is closed that day.
pub data Holiday is Json { date: Date, hours: List<Period> = [] }

pub data Hours is Json {
  weekly: List<WeeklyPeriod>,
  breaks: List<WeeklyPeriod> = [],
  holidays: List<Holiday> = [],
}
  where Set.of(holidays.map(holiday => holiday.date)).size == holidays.size,
    "must list each holiday once"

// Whether both have the same periods on the same days, however they're ordered or grouped.
pub fn Hours.agrees_with(self, other: Hours) -> Bool {
  self == other
    or (by_weekday(@weekly) == by_weekday(other.weekly)
      and by_weekday(@breaks) == by_weekday(other.breaks)
      and by_date(@holidays) == by_date(other.holidays))
}

fn by_weekday(periods: [WeeklyPeriod]) -> Set<(Weekday, Minutes)> {
  Set.of(periods.flat_map(each => each.days.map(day => (day, minutes_of(each.from, each.to)))))
}

fn by_date(holidays: [Holiday]) -> Map<Date, Set<Minutes>> {
  Map.of(holidays, holiday => {
    (holiday.date, Set.of(holiday.hours.map(each => minutes_of(each.from, each.to))))
  })
}

// A period, counted from the start of the day on which it begins.
data Minutes { start: Int, end: Int }

fn minutes_of(from: ClockTime, to: ClockTime) -> Minutes {
  end = if to.minutes < from.minutes { to.minutes + minutes_per_day } else { to.minutes }
  Minutes { start: from.minutes, end }
}

// Returns when the doors are regularly open. It's only complete inside `window`.
pub fn Hours.timeline(self, local_zone: Zone, window: Span) -> Timeline {
  // Hours that begin on the day before the window may run into it.
  first_day = local_zone.to_local(window.start).date.plus_days(-1)
    else panic("a window is inside the calendar")
  last_day = local_zone.to_local(window.end).date
  days = first_day.through(last_day)

  // Where the clocks go back and show a time twice, take the reading that's open for less time.
  // Joining comes first, so that this can't leave a gap between two periods that touch.
  open = joined(days.flat_map(day => @openings_on(day))).map(span => Span {
    start: readings(local_zone, span.start).latest,
    end: readings(local_zone, span.end).earliest,
  })

  blocked = days.flat_map(day => weekly_spans(@breaks, day)).map(span => Span {
    start: readings(local_zone, span.start).earliest,
    end: readings(local_zone, span.end).latest,
  })

  Timeline { open, blocked }
}

// ## Spans on the local clock
// Until `readings` converts them, these hold the moments at which UTC would show the local times.

fn Hours.openings_on(self, day: Date) -> List<Span> {
  if @holidays.first_where(holiday => holiday.date == day) is some(holiday) {
    return holiday.hours.map(period => span_on(day, period.from, period.to))
  }

  spans = weekly_spans(@weekly, day)
  midnight = day.start_of_day() + 24h
  is_shut_next_day =
    @holidays.any(holiday => holiday.date.start_of_day() == midnight and holiday.hours.is_empty())
  if not is_shut_next_day { return spans }
  spans.map(span => Span { ..span, end: min(span.end, midnight) })
}

fn weekly_spans(periods: [WeeklyPeriod], day: Date) -> List<Span> {
  weekday = Weekday.all[day.weekday() - 1]
  periods
    .filter(period => period.days.has(weekday))
    .map(period => span_on(day, period.from, period.to))
}

fn span_on(day: Date, from: ClockTime, to: ClockTime) -> Span {
  minutes = minutes_of(from, to)
  Span {
    start: day.start_of_day() + 1m * minutes.start,
    end: day.start_of_day() + 1m * minutes.end,
  }
}

// Makes one span of any that touch or overlap.
fn joined(spans: [Span]) -> List<Span> {
  var runs = List<Span>()
  for span in spans.sorted_by(each => each.start) {
    if edit runs.last() is some(run) and span.start <= run.end {
      run.end = max(run.end, span.end)
    } else {
      runs.push(span)
    }
  }

  runs
}

// The moments at which a zone's clocks reach a local time. They differ only if it's shown twice.
data Readings { earliest: Moment, latest: Moment }

fn readings(local_zone: Zone, on_clock: Moment) -> Readings {
  local = zone.LocalTime { date: time.date(on_clock), time: time.time_of_day(on_clock) }
  match local_zone.to_moment(local) {
    :unique(moment) => Readings { earliest: moment, latest: moment }
    :ambiguous(earliest, latest) => Readings { earliest, latest }
    :skipped(before_jump, _) => {
      jump = local_zone.next_change(before_jump) else panic("only a clock change skips a time")
      Readings { earliest: jump, latest: jump }
    }
  }
}
