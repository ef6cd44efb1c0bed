// Which confirmation a pharmacy is shown with.
import server/scenarios { Peers }
import ../fakes { Shop, Town, daily }
import ../main { answer_in, ask, at_night, in_town }
import ../shops { Minutes, Step, in_london }

with scenarios
with Peers = Town {}

test "a confirmation counts if it comes in a reply about another pharmacy" {
  at = Moment.from_seconds(1_799_312_400)  // 2027-01-07 at 09:00
  shops = [
    Shop { id: "a", meters: 111 },
    Shop { ..in_london("C", 1_334), news_of_others: [:confirmation("a", "{at}")] },
  ]
  in_town(shops, () => {
    reply = answer_in(ask("--json {at_night}"))
    expect reply.suggestions.map(each => each.status) == [:confirmed, :confirmed]
    expect reply.suggestions[0].last_confirmed_at == at and reply.warnings.is_empty()

    Peers.shops[0].feed_error = 404
    doubtful = answer_in(ask("--json {at_night}"))
    expect doubtful.suggestions.map(each => each.status) == [:unconfirmed, :unconfirmed]
    expect doubtful.suggestions[0].last_confirmed_at == at
    expect doubtful.warnings
      == ["The changes feed couldn't be read, so call before you go (the peer refused it: 404)."]
  })
}

// Three are suggested, each from its own circle, and then two are later choices.
test "each pharmacy has its latest confirmation, whichever reply it came in" (
  confirmations: [(Step, Step, Minutes); 8],  // in whose reply, of whom, and how long ago
  refused: Step?,
  leaves_now: Bool,
) {
  var shops = [
    Shop { id: "0", meters: 900 },
    Shop { id: "1", meters: 1_500 },
    Shop { id: "2", meters: 3_000 },
    Shop { id: "3", meters: 100, hours: daily("12:00", "18:00") },
    Shop { id: "4", meters: 200, hours: daily("11:00", "18:00") },
  ]
  if refused is some(index) { shops[index].feed_error = 404 }
  in_town([], () => {
    var latest = Map<Text, Moment>()
    for (reply, of, minutes) in confirmations {
      at = Clock.now() - 1m * minutes
      shops[reply].news_of_others.push(:confirmation("{of}", "{at}"))

      // The later choices share a call.
      if refused is some(index) and min(index, 3) == min(reply, 3) { continue }
      latest["{of}"] = max(at, latest.get("{of}") else at)
    }

    Peers.shops = shops
    at = if leaves_now { "" } else { "--at 2027-03-01T09:00:00Z" }
    reply = answer_in(ask("--json --wait 3h {at}"))
    shown = reply.suggestions + (reply.later else []).map(each => each.details.value)
    expect shown.map(each => each.id) == ["0", "1", "2", "3", "4"]
    for pharmacy in shown {
      expect pharmacy.last_confirmed_at == latest.get(pharmacy.id)
      expect (pharmacy.status == :confirmed) == (latest.has(pharmacy.id) and refused is none)
    }
  })
}
