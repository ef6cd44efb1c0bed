// Which listings are believed, and who is left out.
import server/scenarios { CommandResult, Peers }
import ../fakes { Phone, Shop, Town, daily }
import ../main { answer_in, ask, at_night, confirmed_in, ids_in, in_town, statuses_in }
import ../shops { Step, far_and_open, in_london }

with scenarios
with Peers = Town {}

// ## Listings that are damaged or disagree

test "a pharmacy whose listings disagree is left out with a warning, in either order" {
  open = Shop { id: "a", meters: 100 }
  other = each(
    Shop { ..open, hours: `{"weekly": []}` },
    Shop { ..open, hours: daily("09:00", "18:00") },
    Shop { ..open, services: "[]" },
    Shop { ..open, services: `[{"name": "prescriptions", "needs_pharmacist": false}]` },
    Shop { ..open, time_zone: "Europe/London" },
    Shop { ..open, meters: 200 },
    Shop { ..open, meters: 3_000 },  // This one only turns up after the first has been chosen.
  )
  in_town(each([open, other], [other, open], [open, other, open]), () => {
    stdout = """
      No pharmacy was found, but the search was incomplete. One may be open.

      Left out 1 listing that couldn't be read (a: its listings disagree).
      No other pharmacy within 50.0 km lists "prescriptions".

      """
    expect ask() == CommandResult { exit_code: 3, stdout }
  })
}

test "listings that spell a service in two ways agree" {
  shop = Shop { id: "a", meters: 100 }
  in_town([shop, Shop { ..shop, services: `[{"name": "Prescriptions"}]` }], () => {
    expect ids_in(ask("--json")) == ["a"]
  })
}

test "listings that differ only in their details give one suggestion, the same in either order" {
  plain = Shop { id: "a", meters: 100 }
  detailed = each(
    Shop { ..plain, phone: :text("555 0101") },
    Shop { ..plain, confirmed_at: "2027-02-20T12:00:00Z" },
  )
  in_town([plain, detailed], () => {
    first = ask()
    expect first.stdout.lines().size == 4 and first.exit_code == 0

    Peers.shops = [detailed, plain]
    expect ask() == first
  })
}

test "a pharmacy with one damaged listing is left out, in either order" {
  open = Shop { id: "a", meters: 100 }
  damaged = Shop { ..open, hours: `"closed for good"` }
  in_town(each([open, damaged], [damaged, open]), () => { expect ask().exit_code == 3 })
}

test "a listing with no id costs no other pharmacy its place" {
  in_town([in_london("A", 111), Shop { ..in_london("B", 1_334), lists_id: false }], () => {
    run = ask("--json {at_night}")
    reply = answer_in(run)
    expect statuses_in(run) == [("A", :confirmed)]
    expect reply.warnings.size == 1 and run.exit_code == 0
    expect reply.warnings[0].starts_with("Left out 1 listing that couldn't be read")
  })
}

// One listing of a pharmacy that's open at 22:00, and the first circle that has it.
data Listing { pharmacy: Step, kind: ListingKind, circle: Step }
type ListingKind = plain | with_phone | other_hours | damaged | no_id

fn Listing.shop(self) -> Shop {
  shop = Shop { id: "{@pharmacy}", meters: 100 * @pharmacy, unlisted_below: 1_000 << @circle }
  match @kind {
    :plain => shop
    :with_phone => Shop { ..shop, phone: :text("555 0101") }
    :other_hours => Shop { ..shop, hours: daily("20:00", "08:00") }
    :damaged => Shop { ..shop, time_zone: "Mars/Olympus" }
    :no_id => Shop { ..shop, lists_id: false }
  }
}

test "a pharmacy is left out exactly if its own listings are damaged or disagree" (
  listings: List<Listing>,
) {
  var expected = List<Text>()
  for pharmacy in 0..=4 {
    own = listings.filter(each => each.pharmacy == pharmacy and each.kind != :no_id)
    agree = own.all(each => each.kind is :plain | :with_phone)
      or own.all(each => each.kind is :other_hours)
    if agree and not own.is_empty() { expected.push("{pharmacy}") }
  }

  in_town(listings.map(each => each.shop()), () => {
    expect ids_in(ask("--json --count 6 {at_night}")) == expected
  })
}

// ## Details that can't be read

test "a phone that's blank or isn't text counts as absent" {
  phone: Phone = each(:number(1134960000), :text(""), :text(" "))
  in_town([Shop { ..in_london("A", 111), phone }, far_and_open()], () => {
    reply = answer_in(ask("--json {at_night}"))
    expect reply.suggestions.map(each => (each.id, each.phone is none))
      == [("A", true), ("F", true)]
    expect reply.warnings.is_empty()
    expect ask("--short {at_night}").stdout.lines()[0]
      == "1. A Pharmacy, 111 North Road: 111 m, for at least 7 days."
  })
}

test "a confirmation time that can't be read counts as absent" {
  unreadable = Shop { ..in_london("A", 111), confirmed_at: each("", "last week") }
  in_town([unreadable, far_and_open()], () => {
    run = ask("--json {at_night}")
    reply = answer_in(run)
    expect statuses_in(run) == [("A", :unconfirmed), ("F", :confirmed)]
    expect reply.suggestions[0].last_confirmed_at is none and reply.warnings.is_empty()
  })
}

test "a null needs_pharmacist counts as true, and any other wrong value is damage" {
  services = `[{"name": "prescriptions", "needs_pharmacist": null}]`
  in_town([Shop { ..in_london("A", 111), services }, far_and_open()], () => {
    expect confirmed_in(ask("--json {at_night}")) == ["A", "F"]

    Peers.shops[0].changes.push(`"type": "pharmacist_absence", "from": "2027-03-05T21:00:00Z"`)
    expect confirmed_in(ask("--json {at_night}")) == ["F"]

    Peers.shops[0] = Shop { ..in_london("A", 111), services: services.replace("null", `"no"`) }
    reply = answer_in(ask("--json {at_night}"))
    reason = `A: "services[0].needs_pharmacist": must be true or false`
    expect reply.suggestions.map(each => each.id) == ["F"]
    expect reply.warnings == ["Left out 1 listing that couldn't be read ({reason})."]
  })
}
