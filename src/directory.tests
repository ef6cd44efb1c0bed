import ./fakes

fn listing(id: Str) -> Text {
  """
    \{"id": "{id}", "name": "Quay", "address": "1 Quay St", "location": \{"lat": 51.5, "lon": 0\},
     "time_zone": "Europe/London", "services": [], "hours": \{"weekly": []\}\}
    """
}

fn page(listings: [Text], next_cursor: Str = "null") -> Text {
  "\{\"pharmacies\": [{listings.join(",")}], \"next_cursor\": {next_cursor}\}"
}

fn serving(pages: [Text]) -> web.FakeHttp {
  web.FakeHttp { replies: pages.map(body => web.reply(200, body)) }
}

fn ask(edit http: web.FakeHttp) -> Circle {
  with Http = edit http {
    at("https://directory.example").circle(Place { lat: 51.5, lon: -0.25 }, 1000)
  }
}

test "every page is read" {
  var http = serving([
    page([listing("a")], `"x&y"`),
    page([], `"z"`),
    page([listing("b")], each("null", `""`)),
  ])
  expect ask(edit http).pharmacies.map(pharmacy => pharmacy.id) == ["a", "b"]
  expect Str(http.sent[1].url)
    == "https://directory.example/pharmacies?lat=51.500000&lon=-0.250000&radius_m=1000&cursor=x%26y"
}

test "a damaged listing is reported, and the others are kept" {
  bad_zone = listing("a").replace("Europe/London", "Mars/Olympus")
  off_the_map = listing("b").replace("51.5", "91")
  var http = serving([page([bad_zone, off_the_map, "7", listing("c")])])
  circle = ask(edit http)
  expect circle.pharmacies.map(pharmacy => pharmacy.id) == ["c"]
  expect circle.damaged.size == 3
  expect circle.damaged[0] == Damage { id: "a", reason: `"time_zone": must be an IANA time zone` }
}

test "whichever member of a listing is damaged, its pharmacy is named" {
  members: [(Str, Str)] = [
    ("id", `"7"`),
    ("name", `"Quay \ud83d"`),
    ("address", `"1 Quay St"`),
    ("location", `{"lat": 0, "lon": 0}`),
    ("time_zone", `"UTC"`),
    ("services", "[]"),
    ("hours", `{"weekly": []}`),
  ]
  var http = serving([page([fakes.each_damaged(members, 7)])])
  expect ask(edit http).damaged.filter_map(damage => damage.id) == ["7"]
}

test "a page that can't be read fails the whole circle" {
  var http = serving([page([listing("a")], `"x"`), each("<html>", `{}`, `{"pharmacies": [`)])
  expect ask(edit http) fails _
}

test "pages that go round in a loop are refused" {
  var http = serving([page([], `"x"`), page([], `"y"`), page([], `"x"`), page([])])
  expect ask(edit http) fails error.Error { status: 502, .. }
  expect http.sent.size == 3
}

fn circle_of(only: Str) -> Circle {
  var http = serving([page([Text(only)])])
  ask(edit http)
}

// Any value that a directory might write. The odd ones are blank, or are nearly a time.
type Value = words(Text) | time(u32) | number(Int) | flag(Bool) | list(Text) | odd(Odd)

table Odd        | written: Str {
  null           | "null"
  empty          | `""`
  spaces         | `" \t\u00a0"`
  invisible      | `"\u200e"`
  huge           | "1e999"
  object         | `{"a": 1, "a": 2}`
  no_such_day    | `"2027-02-30T09:00:00Z"`
  without_offset | `"2027-01-04T09:00:00"`
}

fn Value.written(self) -> Text {
  match self {
    :words(words) => json.encode("x{words}")
    :time(seconds) => json.encode(Moment.from_seconds(seconds))
    :number(number) => "{number}"
    :flag(flag) => "{flag}"
    :list(words) => json.encode([words])
    :odd(odd) => odd.written
  }
}

test "whatever its phone and confirmation time are, a pharmacy is kept, with those that can be read" (
  phone: Value,
  confirmed_at: Value,
) {
  var expected = circle_of(listing("a"))
  if phone is :words(_) | :time(_) | :odd(:no_such_day | :without_offset) {
    expected.pharmacies[0].phone = json.decode<Text>(phone.written())
  }

  if confirmed_at is :time(seconds) {
    expected.pharmacies[0].confirmed_at = Moment.from_seconds(seconds)
  }

  details = "\"phone\": {phone.written()}, \"confirmed_at\": {confirmed_at.written()}"
  expect circle_of("\{{details}, {listing("a")[1..]}") == expected
}

test "a phone or a confirmation time that's repeated counts as absent" {
  member = each(`"phone": "555 0101"`, `"confirmed_at": "2027-01-04T09:00:00Z"`)
  expect circle_of("\{{member}, {member}, {listing("a")[1..]}") == circle_of(listing("a"))
}

test "any optional member that's null counts as absent" {
  (beside, name) = each(
    (`"id"`, "phone"),
    (`"id"`, "confirmed_at"),
    (`"name": "flu"`, "needs_pharmacist"),
    (`"weekly"`, "breaks"),
    (`"weekly"`, "holidays"),
  )
  absent = listing("a").replace(`"services": []`, `"services": [{"name": "flu"}]`)
  expect circle_of(absent).pharmacies.size == 1
  expect circle_of(absent.replace(beside, "\"{name}\": null, {beside}")) == circle_of(absent)
}
