// What --short prints.
import server/scenarios { CommandResult, Peers, set_peer }
import ../fakes { Phone, Shop, Town, change, daily }
import ../main { answer_in, ask, at_lunch, at_night, in_town }
import ../shops { Few, Marginal, far_and_open, in_london, with_lunch }

with scenarios
with Peers = Town {}

const in_the_morning = "--at 2027-03-05T10:00:00Z"
const a_until_lunch = "1. A Pharmacy, 111 North Road: 111 m, until Fri 5 Mar 13:00 GMT.\n"
const f_all_week = "1. F Pharmacy, 33359 North Road: 33.4 km, for at least 7 days.\n"

test "--short gives one line for each pharmacy" {
  b = Shop { ..in_london("B", 1_334, daily("08:00", "18:00")), phone: :text("0113 496 0000") }
  in_town([with_lunch(), b, far_and_open()], () => {
    stdout = """
      1. A Pharmacy, 111 North Road: 111 m, until Fri 5 Mar 13:00 GMT.
      2. B Pharmacy, 1334 North Road, tel. 0113 496 0000: 1.3 km, until Fri 5 Mar 18:00 GMT.
      3. F Pharmacy, 33359 North Road: 33.4 km, for at least 7 days.

      """
    expect ask("--short {in_the_morning}") == CommandResult { stdout }
  })
}

test "a short line says when the service stops, even if the doors stay open" {
  changes = [change("pharmacist_absence", "2027-03-05T23:30:00Z", "2027-03-06T08:00:00Z")]
  in_town([Shop { ..far_and_open(), changes }], () => {
    options = "--short --at 2027-03-05T20:00:00Z"
    expect ask(options) == CommandResult {
      stdout: "1. F Pharmacy, 33359 North Road: 33.4 km, until Fri 5 Mar 23:30 GMT.\n",
    }

    Peers.shops[0].services = `[{"name": "prescriptions", "needs_pharmacist": false}]`
    expect ask(options) == CommandResult { stdout: f_all_week }
  })
}

test "a later choice's short line says when to leave" {
  in_town([with_lunch(), far_and_open()], () => {
    later = """
      If you can wait:
      2. A Pharmacy, 111 North Road: 111 m, leave Fri 5 Mar 13:54 GMT, until Fri 5 Mar 18:00 GMT.

      """
    expect ask("--short {at_lunch} --wait 2m") == CommandResult { stdout: f_all_week + later }
    expect ask("--short {at_lunch} --wait 1m") == CommandResult { stdout: f_all_week }
  })
}

test "a short answer with no suggestions says so, and then gives the later choices" {
  in_town([Shop { ..with_lunch(), id: "Z" }, with_lunch()], () => {
    stdout = """
      No pharmacy within 50.0 km has that service for the whole visit.
      If you can wait:
      1. A Pharmacy, 111 North Road: 111 m, leave Sat 6 Mar 08:54 GMT, until Sat 6 Mar 13:00 GMT.

      """
    expect ask("--short {at_night} --wait 12h") == CommandResult { exit_code: 1, stdout }
  })
}

test "a short answer's warnings go to standard error" {
  Peers.directory_fails_beyond = 3_000
  in_town([with_lunch(), far_and_open()], () => {
    stderr = "The directory couldn't be searched beyond 2.0 km (the peer responded with 500).\n"
    expect ask("--short {in_the_morning}") == CommandResult { stdout: a_until_lunch, stderr }

    stdout = "No pharmacy was found, but the search was incomplete. One may be open.\n"
    expect ask("--short {at_night}") == CommandResult { exit_code: 3, stdout, stderr }
  })
}

test "if the feed can't be read, every short line is labeled unconfirmed" {
  in_town([with_lunch(), far_and_open()], () => {
    match each("every call", "one call", "one part") {
      "every call" => set_peer("feed", each(:down, :stall, :drop, :status(500)))
      "one call" => Peers.shops[each(0, 1)].feed_error = 500
      else => Peers.shops[each(0, 1)].confirmed_in_feed = "today"
    }

    run = ask("--short {at_lunch} --wait 2m")
    expect run.exit_code == 0 and run.stdout == """
      1. F Pharmacy, 33359 North Road: 33.4 km, for at least 7 days. UNCONFIRMED.
      If you can wait:
      2. A Pharmacy, 111 North Road: 111 m, leave Fri 5 Mar 13:54 GMT, until Fri 5 Mar 18:00 GMT. UNCONFIRMED.

      """

    full = ask("{at_lunch} --wait 2m")
    warning = full.stdout.lines().last() else panic("there's no answer")
    expect warning.starts_with("The changes feed couldn't be read, so call before you go (")
    expect run.stderr == "{warning}\n" and full.stderr.is_empty()
  })
}

test "if the feed was read, a short line says nothing of a missing confirmation" {
  in_town([Shop { ..far_and_open(), confirmed_at: none }], () => {
    expect ask().stdout.contains("UNCONFIRMED. No confirmation is on record.")
    expect ask("--short") == CommandResult { stdout: f_all_week }
  })
}

test "a line break in a name is replaced as it is in the full answer" {
  in_town([Shop { ..with_lunch(), name: "A\n2. X" }], () => {
    heading = "1. A\u{fffd}2. X, 111 North Road"
    expect ask(in_the_morning).stdout.lines()[0] == heading
    expect ask("--short {in_the_morning}")
      == CommandResult { stdout: "{heading}: 111 m, until Fri 5 Mar 13:00 GMT.\n" }
  })
}

test "nothing that could end a line gets into a short answer or its warnings" {
  odd = each("\n", "\r", "\r\n", "\u{b}", "\u{c}", "\u{1b}", "\u{85}", "\u{2028}", "\u{2029}")
  shop = Shop { ..far_and_open(), name: odd, address: odd, phone: :text("1{odd}") }
  in_town([shop], () => {
    mark = "\u{fffd}".repeat(odd.char_count())
    stdout = "1. {mark}, {mark}, tel. 1{mark}: 33.4 km, for at least 7 days.\n"
    expect ask("--short") == CommandResult { stdout }

    stderr = "No pharmacy within 50.0 km lists \"a{mark}b\".\n"
    expect ask("--short", service: "a{odd}b").stderr == stderr
  })
}

data Wording { name: Text, address: Text, phone: Text? }
type Trouble = feed_fails | damaged_change | damaged_listing | directory_fails

test "whatever the listings hold and whatever fails, a short answer is the full one cut down" (
  listings: List<(Marginal, Wording)>,
  troubles: List<Trouble>,
  count: Few,
) {
  var shops = List<Shop>()
  for index, (plan, wording) in listings {
    shop = plan.shop("{index}", 0s)
    phone: Phone = if wording.phone is some(text) { :text(text) } else { :null }
    shops.push(Shop { ..shop, name: wording.name, address: wording.address, phone })
  }

  troubled = Shop { id: "troubled", meters: 1_500 }
  for trouble in troubles {
    match trouble {
      :feed_fails => shops.push(Shop { ..troubled, feed_error: 500 })
      :damaged_change => shops.push(Shop { ..troubled, changes: [`"type": 7`] })
      :damaged_listing => shops.push(Shop { id: "damaged", meters: 0, time_zone: "Mars\nOlympus" })
      :directory_fails => Peers.directory_fails_beyond = 3_000
    }
  }

  in_town(shops, () => {
    options = "--by walk --count {count} --wait 5m --at 2027-03-01T09:00:00Z"
    full = ask(options)
    short = ask("--short {options}")
    expect short.exit_code == full.exit_code

    // All but the indented lines of the full answer begin a short line, or are its warnings.
    kept = full.stdout.lines().filter(line => not line.is_empty() and not line.starts_with("   "))
    lines = short.stdout.lines()
    warnings = answer_in(ask("--json {options}")).warnings
    expect lines.size == kept.size - warnings.size and short.stderr.lines() == kept[lines.size..]

    feed_failed = warnings.any(warning => warning.starts_with("The changes feed"))
    for at, line in lines {
      if line[0].is_digit() {
        expect line.starts_with("{kept[at]}: ") and line.ends_with(" UNCONFIRMED.") == feed_failed
      } else {
        expect line == kept[at]
      }
    }
  })
}
