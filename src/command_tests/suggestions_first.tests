// Asking to wait mustn't cost a suggestion, however long the later choices take.
import server/scenarios { Peers }
import ../answer { Answer }
import ../fakes { Shop, Town, change, daily }
import ../main {
  answer_in, ask, at_night, confirmed_in, ids_in, in_town, later_in, statuses_in, timed,
}
import ../shops { Step, closed, closed_for_good, far_and_open, in_london, shut_city }

with scenarios
with Peers = Town {}

// ## Calls about later choices

// These would open at noon, and it takes 2.5 seconds for each 25 to learn that they won't.
fn closed_city(size: Size) -> List<Shop> {
  hours = daily("12:00", "18:00")
  shut_city(size).map(shop => closed(Shop { ..shop, hours, confirmed_at: none }))
}

test "later choices get no more than the feed's minute" {
  set_time_limit(120s)
  Peers.page_size = 1_000
  in_town(closed_city(700) + [far_and_open()], () => {
    (run, waited) = timed(() => ask("--json {at_night} --wait 24h"))
    reply = answer_in(run)
    expect 60s <= waited < 60.1s and run.exit_code == 0
    expect statuses_in(run) == [("F", :unconfirmed)]
    expect (reply.later else []).map(each => each.details.value.status) == [:unconfirmed]
    expect reply.warnings
      == ["The changes feed couldn't be read, so call before you go (time ran out)."]
  })
}

test "a pharmacy that opens during calls about later choices is checked before they go on" {
  set_time_limit(120s)
  Peers.page_size = 1_000
  opens = closed(in_london("closed", 300, daily("09:07", "18:00")))
  in_town(closed_city(700) + [in_london("S", 200), opens], () => {
    scenarios.wait(30s)
    expect ids_in(ask("--json --wait 12h")) == ["S"]
  })
}

test "a suggestion that a reply about later choices closes is replaced before they go on" {
  set_time_limit(120s)
  Peers.page_size = 1_000
  var shops = closed_city(500) + [in_london("S", 200), far_and_open()]
  shops[0].news_of_others.push(:change("S", closed_for_good))
  in_town(shops, () => {
    run = ask("--json {at_night} --count 1 --wait 24h")
    expect ids_in(run) == ["F"] and run.stdout.contains(`"warnings":[]`)
  })
}

// ## Stand-ins, and circles that the departure doesn't need

test "a suggestion that lapses during calls about later choices is replaced, even after 45 seconds" {
  set_time_limit(120s)
  Peers.page_size = 1_000

  // The journey and the visit take 21 minutes.
  changes = [change("closure", "2027-03-01T09:21:{each("01", "50")}Z", "2027-03-09T00:00:00Z")]
  in_town(closed_city(500) + [Shop { ..in_london("S", 200), changes }, far_and_open()], () => {
    run = ask("--json --count 1 --wait 12h")
    expect ids_in(run) == ["F"] and run.stdout.contains(`"warnings":[]`)
  })
}

test "a stand-in isn't looked for unless slow servers have later choices to be asked about" {
  changes = [change("closure", "2027-03-01T09:21:50Z", "2027-03-09T00:00:00Z")]
  lapsing = Shop { ..in_london("S", 200), changes }
  at_noon = in_london("A", 111, daily("12:00", "18:00"))
  shops: List<Shop> = each([lapsing, at_noon], [Shop { ..lapsing, feed_delay: 2.5s }])
  in_town(shops, () => {
    expect ids_in(ask("--json --count 1 --wait 12h")) == ["S"] and Peers.radii_asked == [1_010]
  })
}

test "a damaged listing in a stand-in's circle doesn't cost the suggestion" {
  // The journey and the visit take 22 minutes.
  changes: List<Text> = [`"type": "closure", "from": "2027-03-01T09:22:40Z"`]
  b = Shop { ..in_london("B", 556), changes, feed_delay: 1.2s }
  shops = [
    Shop { ..in_london("A", 111, daily("11:00", "13:00")), feed_delay: 1.2s },
    b,
    Shop { ..b, hours: "3", unlisted_below: 2_000 },
  ]
  in_town(shops, () => {
    expect confirmed_in(ask("--json --count 1")) == ["B"]

    run = ask("--json --count 1 --wait 24h")
    expect confirmed_in(run) == ["B"] and later_in(run) == ["A 01T10:54 01T11:00 01T13:00"]
  })
}

// What the directory says of a pharmacy from some circle on, which the narrower ones didn't say.
type Surprise = nothing | damaged | other_hours | first_listed

// Each shop opens or closes a few seconds after the run begins, for someone who walks there.
data Fleeting { distance: Step, opens: Bool, seconds: Seconds, surprise: Surprise, circle: Step }
type Seconds = Int where 0 <= it <= 12

fn Fleeting.listings(self, id: Str, now: Moment, feed_delay: Duration) -> List<Shop> {
  arrival = now + 13m * @distance + 1s * @seconds
  closure = if @opens {
    change("closure", "2027-03-01T00:00:00Z", "{arrival}")
  } else {
    change("closure", "{arrival + 15m}", "2027-03-09T00:00:00Z")
  }

  shop = Shop { id, meters: 750 * @distance, changes: [closure], feed_delay }
  wider = Shop { ..shop, unlisted_below: 1_000 << @circle }
  match @surprise {
    :nothing => [shop]
    :damaged => [shop, Shop { ..wider, hours: "3" }]
    :other_hours => [shop, Shop { ..wider, hours: daily("09:00", "18:00") }]
    :first_listed => [wider]
  }
}

test "whatever the wider circles say, a wait changes no suggestion, and not the exit" (
  plans: [Fleeting; 4],
  fails_beyond: Step,
  feed_half_seconds: Step,
  count: Step,
) {
  Peers.directory_fails_beyond = 1_500 << fails_beyond
  Peers.directory_error = 404
  in_town([], () => {
    // This one gives the feed a later choice to be asked about.
    feed_delay = 500ms * (feed_half_seconds + 1)
    Peers.shops = [Shop { id: "noon", meters: 0, hours: daily("12:00", "18:00"), feed_delay }]
    for index, plan in plans {
      Peers.shops.extend(plan.listings("{index}", Clock.now(), feed_delay))
    }

    options = "--json --by walk --count {max(count, 1)}"
    run = ask("{options} --wait 12h")
    reply = answer_in(run)
    departure = reply.suggestions.first().map(each => each.arrives_at - 1m * each.travel_minutes)
      else Clock.now()
    expect 0s <= Clock.now() - departure < 10ms

    // Neither server is asked the same thing twice.
    expect Set.of(Peers.ids_asked).size == Peers.ids_asked.size
    expect Set.of(Peers.radii_asked).size == Peers.radii_asked.size

    without_wait = ask("{options} --at {departure}")
    expect Answer { ..reply, later: none } == answer_in(without_wait)
    expect run.exit_code == without_wait.exit_code
    expect later_in(run) == later_in(ask("{options} --at {departure} --wait 12h"))
  })
}
