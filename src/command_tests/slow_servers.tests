// Slow servers: how long they're waited for, and what that does to someone who leaves now.
import server/scenarios { Peers }
import ../fakes { Shop, Town, daily }
import ../main { answer_in, ask, at_night, ids_in, in_town, later_in, statuses_in, timed }
import ../shops { Few, Marginal, Step, closed, closed_for_good, in_london }

with scenarios
with Peers = Town {}

// ## The feed's patience

test "a feed that stalls and then recovers is still heard" {
  shops = [
    Shop { id: "a", meters: 500, feed_delay: 1m },
    closed(Shop { id: "closed", meters: 1_500 }),
  ]
  in_town(shops, () => { expect ids_in(ask("--json")) == ["a"] })
}

test "a feed that stalls about one pharmacy is heard when it's slow about the next" {
  shops = [
    Shop { ..in_london("A", 111), feed_delay: 1h },
    Shop { ..in_london("B", 1_334), feed_delay: each(1s, 2.8s), changes: [closed_for_good] },
  ]
  in_town(shops, () => {
    (run, waited) = timed(() => ask("--json {at_night}"))
    expect statuses_in(run) == [("A", :unconfirmed)] and waited < 10s
  })
}

test "a slow feed is asked for as long as it replies, even with damage" {
  changes: List<Text> = each([closed_for_good], [closed_for_good, `"type": 7`])
  shops = [500, 1_500, 3_000, 6_000, 12_000].map(meters => Shop {
    id: "{meters}",
    meters,
    changes,
    feed_delay: 2.5s,
  })

  in_town(shops, () => { expect ids_in(ask("--json")).is_empty() })
}

// What the feed does when it's asked about a closed pharmacy, and after how many tenths of a
// second.
type FeedTurn = reports(Tenths) | refuses(Tenths) | stalls
type Tenths = Int where 0 <= it <= 29

fn FeedTurn.shop(self, meters: Int) -> Shop {
  shop = Shop { id: "{meters}", meters, changes: [closed_for_good] }
  match self {
    :reports(tenths) => Shop { ..shop, feed_delay: 100ms * tenths }
    :refuses(tenths) => Shop { ..shop, feed_delay: 100ms * tenths, feed_error: 500 }
    :stalls => Shop { ..shop, feed_delay: 1h }
  }
}

test "the feed is heard until its failures have taken 6.5 seconds, and they never take 10" (
  turns: [FeedTurn; 7],
) {
  shops = List.filled_by(turns.size, circle => turns[circle].shop(1_000 << circle))
  in_town(shops, () => {
    (run, waited) = timed(() => ask("--json --count 7 --within 64"))
    suggested = ids_in(run)
    var lost = waited
    for circle, shop in shops {
      if turns[circle] is :reports(_) and Peers.ids_asked.has(shop.id) {
        expect not suggested.has(shop.id)
        lost -= shop.feed_delay
      }
    }

    expect lost < 10s
    expect lost >= 6.5s or shops.all(shop => Peers.ids_asked.has(shop.id))
  })
}

// ## The time limits

test "a directory that pages forever gets 45 seconds" {
  Peers.pages_never_end = true
  in_town([], () => {
    (run, waited) = timed(() => ask())
    expect run.exit_code == 3 and 45s <= waited < 45.1s
  })
}

test "a slow directory gets 45 seconds, and the circles that it finished count" {
  Peers.page_size = 1
  Peers.directory_delay = 4s
  by_day = daily("09:00", "18:00")
  shut = List.filled_by(4, i => in_london("{i}", 56, by_day))
  in_town([in_london("A", 111)] + shut, () => {
    (run, waited) = timed(() => ask("--json {at_night}"))
    reply = answer_in(run)
    expect 45s <= waited < 45.1s and run.exit_code == 0 and reply.searched_m == 2_000
    expect statuses_in(run) == [("A", :confirmed)]
    expect reply.warnings == ["The directory couldn't be searched beyond 2.0 km (time ran out)."]

    Peers.shops[0] = in_london("A", 111, by_day)
    none_found = ask("--json {at_night}")
    expect answer_in(none_found).outcome == :unknown and none_found.exit_code == 3
  })
}

test "a slow feed gets a minute, and what it reported by then counts" {
  set_time_limit(120s)
  Peers.page_size = 1_000
  var shops = List.filled_by(1_000, i => Shop { ..in_london(i.zero_pad(3), 111), feed_delay: 2.5s })
  shops[7].changes.push(closed_for_good)
  in_town(shops, () => {
    (run, waited) = timed(() => ask("--json {at_night} --count 1000"))
    reply = answer_in(run)
    expect 60s <= waited < 60.1s and run.exit_code == 0 and reply.suggestions.size == 999
    expect reply.suggestions.all(each => each.id != "007" and each.status == :unconfirmed)
    expect reply.warnings[0]
      == "The changes feed couldn't be read, so call before you go (time ran out)."

    // The directory's time was over by then, so it wasn't asked for a wider circle.
    expect reply.warnings[1..]
      == ["The directory couldn't be searched beyond 1.0 km (time ran out)."]
    expect Peers.radii_asked == [1_010]
  })
}

type Crowd = Int where 0 <= it <= 50
type Pace = Int where 0 <= it <= 10

// Each crowd fills a circle with closed pharmacies, so only a search that's cut short has doubts.
test "however slow the servers are, the wait is at most a minute, and any doubt is shown" (
  crowds: [Crowd; 7],
  page_pace: Pace,
  feed_pace: Pace,
) {
  var shops = List<Shop>()
  for circle, crowd in crowds {
    for i in 0..crowd {
      shop = in_london("{circle}-{i}", 750 << circle)
      shops.push(Shop { ..shop, changes: [closed_for_good], feed_delay: 290ms * feed_pace })
    }
  }

  Peers.page_size = 100
  Peers.directory_delay = 490ms * page_pace
  in_town(shops, () => {
    (run, waited) = timed(() => ask("--json {at_night}"))
    reply = answer_in(run)
    expect waited < 60.1s
    expect reply.suggestions.all(each => each.status == :unconfirmed)

    was_cut_short = reply.searched_m < 50_000 or not reply.suggestions.is_empty()
    expect waited >= 45s or not was_cut_short
    expect waited >= 60s or reply.suggestions.is_empty()
    expect reply.warnings.any(line => line.contains("time ran out")) == was_cut_short
    expect (reply.outcome == :none_available) == not was_cut_short
  })
}

// ## Leaving when the answer comes

test "a pharmacy isn't suggested if a slow search has used up the time to get there" {
  Peers.directory_delay = 4s
  shops = List.filled_by(20, i => Shop { id: "{i}", meters: 0, hours: daily("09:00", "10:21") })
  in_town(shops, () => {
    // The journey and the visit take 20 minutes, which leaves 30 seconds, and the search takes 45.
    scenarios.wait(30s)
    expect ids_in(ask("--json --count 21")).is_empty()
  })
}

test "the time that a circle takes to fail counts too" {
  Peers.directory_delay = 4s
  Peers.directory_fails_beyond = 1_500

  // A 500 is tried again, until the call's 15 seconds are over.
  (status, seconds) = each((404, "08"), (500, "19"))
  Peers.directory_error = status
  in_town([Shop { id: "a", meters: 0 }], () => {
    expect ask("--json --by walk").stdout.contains("\"arrives_at\":\"2027-03-01T09:00:{seconds}.")
  })
}

test "a tie goes by id, even to a pharmacy that opens during the search" {
  shops = [
    Shop { id: "a", meters: 0, hours: daily("10:01", "18:00") },
    Shop { id: "b", meters: 0, feed_delay: 2s },
  ]
  in_town(shops, () => {
    scenarios.wait(59s)
    expect ids_in(ask("--json --by walk --count 1")) == ["a"]
  })
}

test "however slow the servers are, the answer is right for leaving when it comes" (
  plans: List<Marginal>,
  page_seconds: Step,
  feed_half_seconds: Step,
  head_start: Step,
  count: Few,
) {
  var shops = List<Shop>()
  for index, plan in plans.first_items(40) {  // so that the first circle's pages take under 45 s
    shops.push(plan.shop("{index}", 500ms * feed_half_seconds))
  }

  Peers.directory_delay = 1s * page_seconds
  in_town(shops, () => {
    scenarios.wait(59s - 10s * head_start)
    options = "--json --by walk --count {count}"
    reply = answer_in(ask(options))
    slow = reply.suggestions
    departure =
      slow.first().map(each => each.arrives_at - 1m * each.travel_minutes) else Clock.now()
    expect 0s <= Clock.now() - departure < 10ms
    expect Set.of(Peers.ids_asked).size == Peers.ids_asked.size

    // The directory's time may have run out, so this compares the circles that it finished.
    Peers.directory_delay = 0s
    prompt = ask("{options} --at {departure} --within {F64(reply.searched_m) / 1000.0}")
    expect answer_in(prompt).suggestions == slow
  })
}

test "however slow the feed is, both lists are right for leaving when the answer comes" (
  plans: List<Marginal>,
  feed_half_seconds: Step,
  head_start: Step,
  count: Few,
  wait_minutes: Few,
) {
  var shops: List<Shop> = [Shop { id: "open", meters: 4_500 }]
  for index, plan in plans { shops.push(plan.shop("{index}", 500ms * feed_half_seconds)) }

  in_town(shops, () => {
    scenarios.wait(59s - 1s * head_start)
    options = "--json --by walk --count {count}"
    slow = ask("{options} --wait {wait_minutes}m")
    suggested = answer_in(slow).suggestions
    departure = suggested[0].arrives_at - 1m * suggested[0].travel_minutes
    expect 0s <= Clock.now() - departure < 10ms
    expect Set.of(Peers.ids_asked).size == Peers.ids_asked.size

    without_wait = ask("{options} --at {departure}")
    expect answer_in(without_wait).suggestions == suggested
    expect later_in(ask("{options} --at {departure} --wait {wait_minutes}m")) == later_in(slow)
  })
}
