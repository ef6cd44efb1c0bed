// Servers that fail, for a moment or for good.
import tasks
import server/scenarios { CommandResult, PeerResponse, Peers, set_peer }
import ../answer { Answer }
import ../fakes { Shop, Town }
import ../main {
  answer_in, ask, at_lunch, at_night, confirmed_in, ids_in, in_town, later_in, statuses_in, timed,
}
import ../shops {
  Step, closed, closed_for_good, far_and_open, in_london, shut_for_the_night, with_lunch,
}

with scenarios
with Peers = Town {}

fn warns_of_feed(reply: Answer) -> Bool {
  reply.warnings.any(line => line.contains("changes feed"))
}

// ## The feed

test "however the feed fails, every suggestion is unconfirmed, and comes soon" {
  confirmed_at = "2027-03-01T07:00:00Z"
  distances = each([100, 200, 300], [500, 1_500, 3_000])  // one circle, or three
  in_town(distances.map(meters => Shop { id: "{meters}", meters, confirmed_at }), () => {
    set_peer("feed", each(:down, :stall, :drop, :status(404), :status(500), :status(503)))
    (run, waited) = timed(() => ask())
    expect run.exit_code == 0 and waited < 10s
    expect run.stdout.count("UNCONFIRMED. Its hours were last checked 2 hours ago.") == 3
    expect run.stdout.contains("The changes feed couldn't be read")
  })
}

test "a feed that's out for good is given up on within 10 seconds" {
  in_town([in_london("A", 111), in_london("C", 1_334)], () => {
    set_peer("feed", :status(503))
    (run, waited) = timed(() => ask("--json {at_night}"))
    expect run.exit_code == 0 and waited < 10s
    expect statuses_in(run) == [("A", :unconfirmed), ("C", :unconfirmed)]
    expect answer_in(run).warnings
      == ["The changes feed couldn't be read, so call before you go (the peer responded with 503)."]
  })
}

test "three calls that fail on every try use up the feed's patience, and two don't" {
  third_fails = each(false, true)
  shops = [
    Shop { ..in_london("A", 111), feed_error: 500 },
    Shop { ..in_london("C", 1_334), feed_error: 500 },
    Shop { ..in_london("D", 3_336), feed_error: if third_fails { 500 } else { none } },
    closed(far_and_open()),
  ]
  in_town(shops, () => {
    run = ask("--json {at_night} --count 4")
    reply = answer_in(run)
    suggested: List<Text> = if third_fails { ["A", "C", "D", "F"] } else { ["A", "C", "D"] }
    expect ids_in(run) == suggested and Peers.ids_asked.has("F") == not third_fails
    expect reply.suggestions.all(each => each.status == :unconfirmed)
    expect reply.warnings.size == 1 and warns_of_feed(reply) and run.exit_code == 0
  })
}

test "a damaged part in any reply makes every suggestion unconfirmed" {
  var shops = [500, 1_500, 3_000].map(meters => Shop {
    id: "{meters}",
    meters,
    confirmed_in_feed: "2027-03-01T07:00:00Z",
  })

  damaged = Shop { id: "damaged", meters: each(400, 1_400, 2_900) }
  shops.push(
    each(
      Shop { ..damaged, changes: [`"type": "closure"`] },
      Shop { ..damaged, confirmed_in_feed: "today" },
    )
  )
  in_town(shops, () => {
    expect ask().stdout.count("UNCONFIRMED") == 3
    expect ask("--json").stdout.count(`"status":"unconfirmed"`) == 3
  })
}

test "if a call about a later choice fails, both lists are unconfirmed" {
  in_town([Shop { ..with_lunch(), feed_error: 500 }, far_and_open()], () => {
    run = ask("{at_lunch} --wait 2m")
    expect run.exit_code == 0 and run.stdout.count("UNCONFIRMED") == 2
    expect run.stdout.contains("Arrive Fri 5 Mar 15:24")
      and run.stdout.contains("arrive Fri 5 Mar 14:00")
    expect run.stdout.lines().last()?.starts_with("The changes feed couldn't be read") == true

    Peers.shops.truncate(1)
    alone = ask("--json {at_lunch} --wait 2m")
    expect later_in(alone) == ["A 05T13:54 05T14:00 05T18:00"]
    expect alone.stdout.contains(`"status":"unconfirmed"`)
    expect alone.exit_code == 3 and alone.stdout.contains(`"outcome":"unknown"`)
  })
}

// ## The directory

test "a directory that fails isn't taken to mean that nothing is open" {
  in_town([Shop { id: "a", meters: 100 }], () => {
    set_peer("directory", each(:down, :stall, :drop, :status(404), :status(503)))
    run = ask()
    expect run.exit_code == 3 and run.stdout.contains("The directory couldn't be searched (")
  })
}

test "a directory that's out for good gets five calls, and one that refuses the call gets one" {
  Peers.directory_fails_beyond = 0
  Peers.directory_error = each(429, 500, 502, 503, 504, 400, 404, 501)
  in_town([in_london("A", 111), in_london("C", 1_334)], () => {
    (run, waited) = timed(() => ask("--json {at_night}"))
    expect run.exit_code == 3 and answer_in(run).outcome == :unknown and waited < 15s
    expect Peers.radii_asked.size == if Peers.directory_error is 400 | 404 | 501 { 1 } else { 5 }
  })
}

test "a cursor that's a number fails its circle, and isn't followed" {
  Peers.fixed_cursor = "2"
  in_town([in_london("A", 111)], () => {
    since = scenarios.checkpoint()
    run = ask("--json {at_night}")
    reply = answer_in(run)
    expect since.outgoing_calls("GET").size == 1
    expect reply.suggestions.is_empty() and reply.searched_m == 0 and run.exit_code == 3
    expect reply.warnings.size == 1
    expect reply.warnings[0].starts_with("The directory couldn't be searched (")
  })
}

// ## Brief outages

table Fault    | response: PeerResponse {
  too_many     | :status(429)
  server_error | :status(500)
  bad_gateway  | :status(502)
  unavailable  | :status(503)
  timeout      | :status(504)
  refused      | :down
}

table Server | peer: Str {
  directory  | "directory"
  feed       | "feed"
}

// `start` counts from when the command is run.
data Outage { server: Server, fault: Fault, start: Duration = 0s, length: Duration }

fn Outage.happen(self) {
  if @start > 0s { _ = tasks.sleep(@start) }
  set_peer(@server.peer, @fault.response, optional: true)
  _ = tasks.sleep(@length)
  set_peer(@server.peer, :ok, optional: true)
}

fn ask_during(outage: Outage, options: Str) -> CommandResult {
  tasks.all(() => outage.happen(), () => ask(options)).1
}

test "a closure is heard, with no warning, though either server is out for 2 seconds" {
  shops = [closed(in_london("A", 111)), in_london("C", 1_334)]
  outage = Outage { server: each(Server.all), fault: each(Fault.all), length: each(500ms, 2.01s) }
  in_town(shops, () => {
    expect confirmed_in(ask_during(outage, "--json {at_night}")) == ["C"]
  })
}

type Hundredths = Int where 0 <= it <= 200

// The search has three circles, several pages and a later choice, and is quick enough that no time
// limit runs out.
test "wherever an outage of up to 2 seconds falls, the answer is that of healthy servers" (
  server: Server,
  fault: Fault,
  start: Hundredths,
  shortfall: Hundredths,
  page_pace: Step,
  feed_pace: Step,
) {
  var shops: List<Shop> = [
    with_lunch(),
    closed(in_london("closed", 500)),
    in_london("B", 1_334),
    closed(in_london("also closed", 3_000)),
    in_london("C", 3_336),
  ]
  for edit shop in shops { shop.feed_delay = 300ms * feed_pace }
  Peers.page_size = 2
  Peers.directory_delay = 200ms * page_pace
  in_town(shops, () => {
    options = "{at_night} --count 2 --wait 12h"
    (healthy, waited) = timed(() => ask("--json {options}"))
    expect confirmed_in(healthy) == ["B", "C"] and later_in(healthy).size == 1

    offset = waited * start / 200
    outage = Outage { server, fault, start: offset, length: 2s - 10ms * shortfall }
    expect ask_during(outage, "--json {options}") == healthy
  })
}

test "a server that asks for a longer wait gets it, unless time would run out" {
  (server, seconds) = (each(Server.all), each(3, 20))
  in_town([in_london("A", 111)], () => {
    headers: List<(Text, Text)> = [("retry-after", "{seconds}")]
    response = each(Fault.too_many, Fault.unavailable).response
    scenarios.set_peer_behavior(server.peer, scenarios.Behavior { response, headers })
    (_, (run, waited)) = tasks.all(
      () => {
        _ = tasks.sleep(1s)
        set_peer(server.peer, :ok, optional: true)
      },
      () => timed(() => ask("--json {at_night} --count 1")),
    )
    expect answer_in(run).warnings.is_empty() == (seconds == 3)
    expect if seconds == 3 { 3s <= waited < 3.1s } else { waited < 1s }
  })
}

// ## Simulated faults

// Returns none if the faults left no answer to look at.
fn ask_despite_faults(options: Str) -> CommandResult? {
  run = simulate(() => ask(options))
  if run.exit_code == 137 {  // The simulation killed it.
    expect run.stdout.is_empty()
    return none
  }

  if run.exit_code == 4 {  // The simulation broke standard output.
    expect run.stderr.contains("the answer was lost")
    return none
  }

  run
}

test "whatever calls fail, a closed pharmacy is never shown as confirmed" {
  confirmed_at = "2027-03-01T07:00:00Z"
  shops = [
    Shop { id: "a", meters: 500, confirmed_at },
    closed(Shop { id: "closed", meters: 1_500, confirmed_at }),
    Shop { id: "b", meters: 3_000, confirmed_at },
  ]
  in_town(shops, () => {
    run = ask_despite_faults("--json --count 2") else return
    reply = answer_in(run)
    ids = reply.suggestions.map(each => each.id)
    feed_failed = warns_of_feed(reply)
    expect reply.outcome != :none_available
    expect reply.suggestions.all(each => (each.status == :unconfirmed) == feed_failed)
    expect feed_failed or not ids.has("closed")
    if reply.warnings.is_empty() { expect ids == ["a", "b"] }
  })
}

test "whatever calls fail, a closed pharmacy is never a confirmed later choice" {
  var shops = shut_for_the_night()
  shops[1].changes.push(closed_for_good)
  in_town(shops, () => {
    run = ask_despite_faults("--json {at_night} --within 4 --wait 12h") else return
    reply = answer_in(run)
    later = (reply.later else []).map(each => each.details.value)
    feed_failed = warns_of_feed(reply)
    expect run.exit_code == if reply.warnings.is_empty() { 1 } else { 3 }
    expect later.all(each => (each.status == :unconfirmed) == feed_failed)
    expect feed_failed or later.all(each => each.id != "B")
    if reply.warnings.is_empty() { expect later.map(each => each.id) == ["A", "C"] }
  })
}
