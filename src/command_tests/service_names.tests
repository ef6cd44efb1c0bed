// Which names are the same service, in the options, a listing and a suspension.
import json
import server/scenarios { Peers }
import ../fakes { Shop, Town, change }
import ../main { answer_in, ask, at_night, confirmed_in, ids_in, in_town }
import ../shops { in_london }

with scenarios
with Peers = Town {}

fn listing_only(service: Str, id: Str, meters: Int) -> Shop {
  Shop { ..in_london(id, meters), services: "[\{\"name\": {json.encode(service)}\}]" }
}

fn suspension_of(service: Str) -> Text {
  "\"type\": \"suspension\", \"service\": {json.encode(service)}, \"from\": \"2027-03-05T21:00:00Z\""
}

// Each is JSON for the same name: as it is, with spaces, in capitals, and with a separate accent.
fn any_spelling() -> Str {
  each(`médic`, `médic `, `\tmédic\u00a0`, `MÉDIC`, `me\u0301dic`)
}

test "a service is found, and its suspension counts, however each side spells it" {
  services = "[\{\"name\": \"{any_spelling()}\"\}]"
  suspension = change("suspension", "2027-03-01T00:00:00Z", "2027-03-02T00:00:00Z")
    + ", \"service\": \"{any_spelling()}\""
  shops = [
    Shop { id: "suspended", meters: 100, services, changes: [suspension] },
    Shop { id: "serving", meters: 200, services },
  ]
  in_town(shops, () => {
    expect ids_in(ask("--json --within 1", service: " Médic")) == ["serving"]
  })
}

test "a zero-width space doesn't hide a suspension" {
  suspension = change("suspension", "2027-03-01T00:00:00Z", "2027-03-02T00:00:00Z")
    + `, "service": "prescriptions\u200b"`
  in_town([Shop { id: "a", meters: 100, changes: [suspension] }], () => {
    expect ids_in(ask("--json")).is_empty()
  })
}

test "a suspension counts whatever its case, accents, spaces or punctuation" {
  (listed, suspended) = each(
    ("aşı", "AŞI"),
    ("ilaç", "İlaç"),
    ("εμβόλιο", "ΕΜΒΟΛΙΟ"),
    ("women's health", "women\u{2019}s health"),
    ("flu jab", "flu  jab"),
    ("flu jab", "flu\u{a0}jab"),
    ("self-care", "Self Care"),
    ("self-care", "self\u{2011}care"),
  )
  in_town([listing_only(listed, "A", 111), listing_only(listed, "C", 1_334)], () => {
    for name in [listed, suspended] {
      expect confirmed_in(ask("--json {at_night}", service: name)) == ["A", "C"]
    }

    Peers.shops[0].changes.push(suspension_of(suspended))
    for name in [listed, suspended] {
      expect confirmed_in(ask("--json {at_night}", service: name)) == ["C"]
    }
  })
}

test "a decimal point is punctuation, so suspending dose 15 stops dose 1.5" {
  shop = Shop { ..listing_only("dose 1.5", "A", 111), changes: [suspension_of("dose 15")] }
  in_town([shop], () => {
    run = ask("--json {at_night}", service: "dose 1.5")
    expect run.exit_code == 1 and answer_in(run).warnings.is_empty()
  })
}

test "a plus sign, or the mark on a Cyrillic short i, makes another service" {
  (listed, other) = each(("vitamin b", "vitamin b+"), ("мой", "мои"))
  in_town([Shop { ..listing_only(listed, "A", 111), changes: [suspension_of(other)] }], () => {
    expect confirmed_in(ask("--json {at_night}", service: listed)) == ["A"]
  })
}

test "other wording is another service" {
  (listed, other) = each(
    ("flu jab", "flu vaccine"),
    ("flu jab", "flu"),
    ("dose 1", "dose 2"),
    ("εμβόλιο", "συνταγή"),
  )
  in_town([Shop { ..listing_only(listed, "A", 111), changes: [suspension_of(other)] }], () => {
    expect confirmed_in(ask("--json {at_night}", service: listed)) == ["A"]

    run = ask("--json {at_night}", service: other)
    expect run.exit_code == 1
    expect answer_in(run).warnings == ["No pharmacy within 50.0 km lists \"{other}\"."]
  })
}

test "a name that's only spaces and punctuation is blank" {
  name = each("-", " . ", "\u{2014}\u{a0}?")
  in_town([Shop { ..in_london("A", 111), changes: [suspension_of(name)] }], () => {
    refused = ask("--json {at_night}", service: name)
    expect refused.exit_code == 2 and refused.stderr.contains("can't be blank")

    // A suspension that names no service is a closure.
    expect ask("--json {at_night}").exit_code == 1
  })
}
