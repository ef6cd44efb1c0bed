// The options, and the ends of their ranges.
import server/scenarios { Peers, run_command }
import ../fakes { Shop, Town, daily }
import ../main { answer_in, ask, confirmed_in, in_town, later_in }
import ../shops { in_london }

with scenarios
with Peers = Town {}

test "--count and --within limit the suggestions" {
  in_town([Shop { id: "a", meters: 100 }, Shop { id: "b", meters: 600 }], () => {
    expect ask().stdout.count("Pharmacy") == 2
    expect ask(each("--count 1", "--within 0.5")).stdout.count("Pharmacy") == 1
  })
}

test "the search is around the place that's given, and as wide as suits the way of travel" {
  in_town([], () => {
    for (mode, kilometers) in [("walk", 5), ("bike", 15), ("drive", 50)] {
      run = run_command("--lat -33.45 --lon -70.66 --service flu --by {mode}")
      expect run.stdout.starts_with("No pharmacy within {kilometers}.0 km")
      expect Peers.center_asked == "-33.450000,-70.660000"
    }
  })
}

test "a departure in the past is answered like any other" {
  in_town([in_london("A", 111)], () => {
    run = ask("--json --at 2026-03-05T22:00:00Z")
    expect confirmed_in(run) == ["A"]
    expect "{answer_in(run).suggestions[0].arrives_at}" == "2026-03-05T22:06:00.000Z"
  })
}

test "the first and last departures work, with the longest journey" {
  in_town([Shop { id: "a", meters: 10_000_000 }], () => {
    at = each("0001-01-01T00:00:00Z", "9997-12-31T23:59:59Z")
    expect ask("--by walk --within 20000 --visit 24h --at {at}").exit_code == 0
  })
}

test "the longest wait works from the first and last departures, with the longest journey" {
  in_town([Shop { id: "a", meters: 10_000_000, hours: daily("09:00", "08:59") }], () => {
    at = each("0001-01-01T00:00:00Z", "9997-12-31T23:59:59Z")
    run = ask("--json --by walk --within 20000 --visit 1438m --wait 168h --at {at}")
    expect later_in(run).size == 1
  })
}

test "wrong options and settings are refused before any call" {
  in_town([], () => {
    for options in [
      "--at 22:00",
      "--at 9998-01-01T00:00:00Z",
      "--visit 0m",
      "--visit 25h",
      "--count 0",
      "--within 0",
      "--within nan",
      "--by boat",
      "--wait 0m",
      "--wait 59s",
      "--wait 169h",
      "--wait soon",
      "--short --json",
    ] {
      expect ask(options).exit_code == 2
    }

    expect run_command("--lat 91 --lon 0 --service flu").exit_code == 2
    expect run_command("--lat 0 --lon -181 --service flu").exit_code == 2
    expect run_command("--lat 0 --lon 0 --service ' '").exit_code == 2
    expect run_command("CHANGES_URL= --lat 0 --lon 0 --service flu").exit_code == 2
    expect Peers.radii_asked.is_empty()
  })
}
