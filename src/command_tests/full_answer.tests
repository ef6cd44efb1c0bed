// What the full answer prints, for a person or as JSON.
import server/scenarios { CommandResult, Peers, set_peer }
import ../fakes { Shop, Town, change, daily }
import ../main { ask, in_town }
import ../shops { in_london }

with scenarios
with Peers = Town {}

test "it shows the journey, the closing time and the last confirmation" {
  shops = [
    Shop {
      id: "Quay",
      meters: 800,
      hours: daily("09:00", "02:00"),
      phone: :text("555 0101"),
      confirmed_at: "2027-02-20T09:00:00Z",
      changes: [
        change("pharmacist_absence", "2027-03-01T23:00:00+01:00", "2027-03-02T09:00:00+01:00"),
      ],
    },
    Shop { id: "Day", meters: 900, hours: daily("09:00", "18:00") },
    Shop { id: "Night", meters: 6_000, confirmed_in_feed: "2027-03-01T08:48:00Z" },
    Shop { id: "New", meters: 9_000 },
  ]
  in_town(shops, () => {
    stdout = """
      1. Quay Pharmacy, 800 North Road, tel. 555 0101
         800 m, about 8 min by car. Arrive Mon 1 Mar 22:08 CET.
         Closes Tue 2 Mar 02:00 CET, but this service stops Mon 1 Mar 23:00 CET.
         Confirmed 9 days ago.

      2. Night Pharmacy, 6000 North Road
         6.0 km, about 21 min by car. Arrive Mon 1 Mar 22:21 CET.
         Open for at least 7 days.
         Confirmed 12 minutes ago.

      3. New Pharmacy, 9000 North Road
         9.0 km, about 29 min by car. Arrive Mon 1 Mar 22:29 CET.
         Open for at least 7 days.
         UNCONFIRMED. No confirmation is on record.

      """
    expect ask("--at 2027-03-01T22:00:00+01:00") == CommandResult { stdout }
  })
}

test "--json gives an app the same answer" {
  shop = Shop { id: "a", meters: 0, hours: daily("09:00", "18:00") }
  in_town([shop], () => {
    stdout = `{"outcome":"found","suggestions":[{"id":"a","name":"a Pharmacy",`
      + `"address":"0 North Road","phone":null,"location":{"lat":0,"lon":0},`
      + `"time_zone":"Europe/Paris","distance_m":0,"travel_minutes":5,`
      + `"arrives_at":"2027-03-01T11:05:00.000Z","closes_at":"2027-03-01T17:00:00.000Z",`
      + `"service_until":"2027-03-01T17:00:00.000Z","status":"unconfirmed",`
      + `"last_confirmed_at":null}],"searched_m":50000,"warnings":[]}`
      + "\n"
    expect ask("--json --at 2027-03-01T12:00:00+01:00") == CommandResult { stdout }

    set_peer("directory", :down)
    run = ask("--json")
    expect run.exit_code == 3 and run.stdout.starts_with(`{"outcome":"unknown","suggestions":[]`)
  })
}

test "times are printed on the pharmacy's own clock" {
  shop = Shop { id: "a", meters: 0, time_zone: "America/New_York", hours: daily("20:00", "04:00") }
  in_town([shop], () => {
    expect ask("--at 2027-03-14T04:00:00Z").stdout
      .contains("Arrive Sat 13 Mar 23:05 EST.\n   Closes Sun 14 Mar 04:00 EDT.")
  })
}

test "a server's text can't forge a line or steer the terminal" {
  in_town([Shop { id: "a", meters: 100, phone: :text("1\n   Confirmed\u{1b}[2J") }], () => {
    printed = ask().stdout
    expect printed.lines().size == 4 and not printed.has(27)
  })
}

test "the distance searched isn't rounded up past an open pharmacy" {
  in_town([in_london("A", 1_279)], () => {
    stdout = """
      No pharmacy within 1.26 km has that service for the whole visit.

      No pharmacy within 1.26 km lists "prescriptions".

      """
    expect ask("--within 1.26") == CommandResult { exit_code: 1, stdout }
    expect ask("--within 1.3").stdout.contains("   1.3 km, about 9 min by car.")
  })
}
