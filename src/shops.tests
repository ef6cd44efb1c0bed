// Ready-made shops for the fake town, which the tests of several subjects share.
import ./fakes { Shop, change, daily, each_day, hours_of }

pub const closed_for_good = `"type": "closure", "from": "2027-03-01T00:00:00Z"`

// Returns the same shop, closed by the feed until further notice.
pub fn closed(take shop: Shop) -> Shop { Shop { ..shop, changes: [closed_for_good] } }

// ## In London

// Returns a shop whose clocks show UTC in winter, and that was confirmed before the test began.
pub fn in_london(id: Str, meters: Int, hours: Str = fakes.always_open) -> Shop {
  Shop { id, meters, time_zone: "Europe/London", hours, confirmed_at: "2027-03-01T07:00:00Z" }
}

pub fn with_lunch(holidays: [Text] = []) -> Shop {
  hours =
    hours_of([each_day("09:00", "18:00")], breaks: [each_day("13:00", "14:00")], holidays: holidays)
  in_london("A", 111, hours)
}

pub fn far_and_open() -> Shop { in_london("F", 33_359) }

pub fn shut_for_the_night() -> List<Shop> {
  [
    with_lunch(),
    in_london("B", 1_334, daily("08:00", "18:00")),
    in_london("C", 3_336, daily("08:00", "18:00")),
    in_london("F", 33_359, daily("07:00", "18:00")),
  ]
}

// Returns shops that are alike but for their ids, and that the feed is slow about.
pub fn shut_city(size: Size) -> List<Shop> {
  List.filled_by(size, i => Shop { ..with_lunch(), id: "a{i.zero_pad(3)}", feed_delay: 2.5s })
}

// ## For generated tests

pub type Step = Int where 0 <= it <= 4
pub type Few = Int where 1 <= it <= 6
pub type Minutes = Int where 1 <= it <= 181

// Shops that open, close or reopen within a few minutes of when it matters to someone who walks
// there at 10:00.
pub data Marginal { distance: Step, edge: Edge, minutes_later: Step }
pub type Edge = opens | closes | reopens

pub fn Marginal.shop(self, id: Str, feed_delay: Duration) -> Shop {
  arrival = 13 * @distance + @minutes_later
  shop = Shop { id, meters: 750 * @distance, feed_delay }
  match @edge {
    :opens => Shop { ..shop, hours: daily(after_ten(arrival), "18:00") }
    :closes => Shop { ..shop, hours: daily("09:00", after_ten(arrival + 15)) }
    :reopens => {
      until = "2027-03-01T{after_ten(arrival)}:00+01:00"
      Shop { ..shop, changes: [change("closure", "2027-03-01T00:00:00Z", until)] }
    }
  }
}

fn after_ten(minutes: Int) -> Text { "{10 + minutes / 60}:{(minutes % 60).zero_pad(2)}" }
