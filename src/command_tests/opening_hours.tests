// When a pharmacy counts as open, by its hours, its holidays and the feed's changes.
import server/scenarios { CommandResult, Peers }
import ../fakes { Shop, Town, change, daily, each_day, hours_of }
import ../main { answer_in, ask, at_night, day_and_time, in_town, later_in }
import ../shops { in_london }

with scenarios
with Peers = Town {}

test "a closure overrides hours that run past midnight" {
  closure = change("closure", "2027-03-02T00:30:00+01:00", "2027-03-02T01:00:00+01:00")
  in_town(
    [Shop { id: "Late", meters: 0, hours: daily("20:00", "03:00"), changes: [closure] }],
    () => {
      expect ask("--by walk --at 2027-03-01T23:50:00+01:00").stdout
        .contains("Closes Tue 2 Mar 00:30")
      expect ask("--by walk --at 2027-03-01T23:50:00+01:00 --visit 41m").exit_code == 1
      expect ask("--by walk --at 2027-03-02T00:45:00+01:00") == CommandResult {
        exit_code: 1,
        stdout: "No pharmacy within 5.0 km has that service for the whole visit.\n",
      }

      expect ask("--by walk --at 2027-03-02T01:00:00+01:00").stdout
        .contains("Closes Tue 2 Mar 03:00")
    },
  )
}

test "a change of an unknown type closes its pharmacy, with no warning" {
  changes: List<Text> = [`"type": "extended_hours", "from": "2027-03-05T21:00:00Z"`]
  in_town([Shop { ..in_london("A", 111), changes }], () => {
    run = ask("--json {at_night}")
    reply = answer_in(run)
    expect reply.outcome == :none_available and reply.warnings.is_empty() and run.exit_code == 1
  })
}

test "hours that end at 23:59 shut for a minute" {
  in_town([in_london("A", 111, daily("00:00", "23:59"))], () => {
    in_time = answer_in(ask("--json --at 2027-03-05T23:38:00Z")).suggestions
    expect in_time.map(each => (each.id, day_and_time(each.closes_at))) == [("A", "05T23:59")]

    too_late = "--json --at 2027-03-05T23:39:00Z"
    expect ask(too_late).exit_code == 1

    waiting = ask("{too_late} --wait 1h")
    expect waiting.exit_code == 1 and later_in(waiting) == ["A 05T23:54 06T00:00 06T23:59"]
  })
}

// ## Holiday nights

const all_night = `{"from": "20:00", "to": "08:00"}`

fn night_pharmacy(christmas_hours: Str) -> Shop {
  holiday = "\{\"date\": \"2027-12-25\", \"hours\": [{christmas_hours}]\}"
  in_london("A", 111, hours_of([each_day("20:00", "08:00")], holidays: [holiday]))
}

test "the night before a holiday that has hours runs to its usual end" {
  in_town([night_pharmacy(each(all_night, `{"from": "10:00", "to": "14:00"}`))], () => {
    expect ask("--at 2027-12-24T23:50:00Z").stdout
      .contains("Arrive Fri 24 Dec 23:56 GMT.\n   Closes Sat 25 Dec 08:00 GMT.")
    expect ask("--at 2027-12-25T01:00:00Z").stdout
      .contains("Arrive Sat 25 Dec 01:06 GMT.\n   Closes Sat 25 Dec 08:00 GMT.")
  })
}

test "the night before a holiday with no hours ends at midnight" {
  in_town([night_pharmacy("")], () => {
    expect ask("--at 2027-12-24T22:00:00Z").stdout.contains("Closes Sat 25 Dec 00:00 GMT.")
    expect ask("--at 2027-12-24T23:50:00Z").exit_code == 1
  })
}

test "a closure overrides a night that runs into a holiday" {
  changes = [change("closure", "2027-12-25T02:00:00Z", "2027-12-25T03:00:00Z")]
  in_town([Shop { ..night_pharmacy(all_night), changes }], () => {
    expect ask("--at 2027-12-25T01:00:00Z").stdout.contains("Closes Sat 25 Dec 02:00 GMT.")
    expect ask("--at 2027-12-25T01:45:00Z").exit_code == 1
  })
}
