// Which pharmacies are worth waiting for, and when to leave for them.
import server/scenarios { CommandResult, Peers }
import ../fakes { Shop, Town, change, daily }
import ../main { ask, at_lunch, at_night, ids_in, in_town, later_in, timed }
import ../shops { far_and_open, in_london, shut_city, shut_for_the_night, with_lunch }

with scenarios
with Peers = Town {}

test "a near pharmacy that's about to reopen is worth waiting for" {
  in_town([with_lunch(), far_and_open()], () => {
    suggestions = """
      1. F Pharmacy, 33359 North Road
         33.4 km, about 92 min by car. Arrive Fri 5 Mar 15:24 GMT.
         Open for at least 7 days.
         Confirmed 2 hours ago.

      """
    later = """

      If you can wait:

      2. A Pharmacy, 111 North Road
         111 m, about 6 min by car. Leave Fri 5 Mar 13:54 GMT, and arrive Fri 5 Mar 14:00 GMT.
         Closes Fri 5 Mar 18:00 GMT.
         Confirmed 2 hours ago.

      """
    expect ask("{at_lunch} --wait 2m") == CommandResult { stdout: suggestions + later }
    expect ask("{at_lunch} --wait 1m") == CommandResult { stdout: suggestions }
  })
}

test "the JSON has `later` only with --wait, and its entries are suggestions with `leaves_at`" {
  in_town([Shop { ..with_lunch(), meters: 0 }, far_and_open()], () => {
    later = `"later":[{"id":"A","name":"A Pharmacy","address":"0 North Road","phone":null,`
      + `"location":{"lat":0,"lon":0},"time_zone":"Europe/London","distance_m":0,`
      + `"travel_minutes":5,"arrives_at":"2027-03-05T14:00:00.000Z",`
      + `"closes_at":"2027-03-05T18:00:00.000Z","service_until":"2027-03-05T18:00:00.000Z",`
      + `"status":"confirmed","last_confirmed_at":"2027-03-01T07:00:00.000Z",`
      + `"leaves_at":"2027-03-05T13:55:00.000Z"}]`
    expect ask("--json {at_lunch} --wait 3m").stdout.contains(later)
    expect ask("--json {at_lunch} --wait 1m").stdout.contains(`"later":[]`)
    expect not ask("--json {at_lunch}").stdout.contains("later")
  })
}

test "at night, the morning's choices are given, though nothing is found" {
  in_town(shut_for_the_night(), () => {
    morning: List<Text> = [
      "A 06T08:54 06T09:00 06T13:00",
      "B 06T07:51 06T08:00 06T18:00",
      "F 06T05:28 06T07:00 06T18:00",
    ]
    options = "{at_night} --wait 12h --count {each(1, 3)}"
    run = ask("--json {options}")
    expect later_in(run) == morning
    expect run.exit_code == 1 and run.stdout.contains(`"outcome":"none_available"`)
    expect ask(options).stdout.contains("whole visit.\n\nIf you can wait:\n\n1. A Pharmacy")
    expect ask(options).stdout.contains("ago.\n\n2. B Pharmacy")

    Peers.shops[2] = in_london("C", 3_336)
    with_open = ask("--json {options}")
    expect ids_in(with_open) == ["C"] and with_open.exit_code == 0
    expect later_in(with_open) == morning[..2]
  })
}

// Z's older confirmation, or its lack of one, puts it ahead of A in the catalog.
test "a tie between later choices goes by id, whenever each was confirmed" {
  a = in_london("A", 111, daily("09:00", "18:00"))
  z = Shop { ..a, id: "Z", confirmed_at: each("2027-01-01T09:00:00Z", none) }
  in_town([a, z], () => {
    run = ask("--json {at_night} --wait 12h")
    expect ids_in(run).is_empty() and run.exit_code == 1
    expect later_in(run) == ["A 06T08:54 06T09:00 06T18:00"]
  })
}

test "the feed can put a later choice off, or rule it out so that another is worth it" {
  var shops = shut_for_the_night()
  shops[0].changes.push(change("closure", "2027-03-06T08:00:00Z", "2027-03-06T09:20:30Z"))
  shops[1].changes.push(`"type": "closure", "from": "2027-03-05T12:00:00Z"`)
  in_town(shops, () => {
    expect later_in(ask("--json {at_night} --wait 12h")) == [
      "A 06T09:15 06T09:21 06T13:00",
      "C 06T07:46 06T08:00 06T18:00",
      "F 06T05:28 06T07:00 06T18:00",
    ]
  })
}

test "an opening is skipped if the pharmacist leaves before the visit is over" {
  changes = [change("pharmacist_absence", "2027-03-05T14:10:00Z", "2027-03-05T15:00:00Z")]
  in_town([Shop { ..with_lunch(), changes }], () => {
    options = "--at 2027-03-05T13:30:00Z --wait 2h"
    expect later_in(ask("--json {options}")) == ["A 05T14:54 05T15:00 05T18:00"]

    at_two = "arrive Fri 5 Mar 14:00 GMT.\n   Closes Fri 5 Mar 18:00 GMT"
    expect ask("{options} --visit 10m").stdout
      .contains("{at_two}, but this service stops Fri 5 Mar 14:10 GMT.")

    Peers.shops[0].services = `[{"name": "prescriptions", "needs_pharmacist": false}]`
    expect ask(options).stdout.contains("{at_two}.")
  })
}

test "a wait can span holidays, and counts elapsed time across a clock change" {
  holidays: List<Text> = [
    `{"date": "2027-12-25"}`,
    `{"date": "2027-12-26"}`,
    `{"date": "2027-12-27", "hours": [{"from": "10:00", "to": "12:00"}]}`,
  ]
  in_town([with_lunch(holidays)], () => {
    expect later_in(ask("--json --at 2027-12-24T17:45:00Z --wait 168h"))
      == ["A 27T09:54 27T10:00 27T12:00"]
    expect ask("--at 2027-03-27T22:00:00Z --wait 10h").stdout
      .contains("Leave Sun 28 Mar 08:54 BST, and arrive Sun 28 Mar 09:00 BST.")
  })
}

test "a later choice's 7 days count from its own arrival" {
  changes: List<Text> = [
    change("closure", "2027-03-05T12:00:00Z", "2027-03-11T22:00:00Z"),
    `"type": "closure", "from": "2027-03-15T12:00:00Z"`,
  ]
  in_town([Shop { ..in_london("A", 111), changes }], () => {
    expect later_in(ask("--json {at_night} --wait 168h")) == ["A 11T21:54 11T22:00 15T12:00"]

    Peers.shops[0].changes.truncate(1)
    expect later_in(ask("--json {at_night} --wait 168h")) == ["A 11T21:54 11T22:00 never"]
  })
}

test "a city of shut pharmacies takes one call to the feed" {
  set_time_limit(120s)
  Peers.page_size = 1_001
  in_town(shut_city(1_000) + [Shop { ..far_and_open(), feed_delay: 2.5s }], () => {
    (run, waited) = timed(() => ask("--json {at_night} --wait 12h"))
    expect ids_in(run) == ["F"] and later_in(run) == ["a000 06T08:54 06T09:00 06T13:00"]
    expect run.stdout.count(`"status":"confirmed"`) == 2
    expect waited < 10s and Peers.ids_asked == ["F", "a000"]
  })
}
