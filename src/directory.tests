import ./fakes

fn listing(id: Str) -> Text {
  """
    \{"id": "{id}", "name": "Quay", "address": "1 Quay St", "location": \{"lat": 51.5, "lon": 0\},
     "time_zone": "Europe/London", "services": [], "hours": \{"weekly": []\}\}
    """
}

fn page(listings: [Text], next_cursor: Str = "null") -> Text {
  "\{\"pharmacies\": [{listings.join(",")}], \"next_cursor\": {next_cursor}\}"
}

fn serving(pages: [Text]) -> web.FakeHttp {
  web.FakeHttp { replies: pages.map(body => web.reply(200, body)) }
}

fn ask(edit http: web.FakeHttp) -> Circle {
  with Http = edit http {
    at("https://directory.example").circle(Place { lat: 51.5, lon: -0.25 }, 1000)
  }
}

test "every page is read" {
  var http = serving([
    page([listing("a")], `"x&y"`),
    page([], `"z"`),
    page([listing("b")], each("null", `""`)),
  ])
  expect ask(edit http).pharmacies.map(pharmacy => pharmacy.id) == ["a", "b"]
  expect Str(http.sent[1].url)
    == "https://directory.example/pharmacies?lat=51.500000&lon=-0.250000&radius_m=1000&cursor=x%26y"
}

test "a damaged listing is reported, and the others are kept" {
  bad_zone = listing("a").replace("Europe/London", "Mars/Olympus")
  off_the_map = listing("b").replace("51.5", "91")
  var http = serving([page([bad_zone, off_the_map, "7", listing("c")])])
  circle = ask(edit http)
  expect circle.pharmacies.map(pharmacy => pharmacy.id) == ["c"]
  expect circle.damaged.size == 3
  expect circle.damaged[0] == Damage { id: "a", reason: `"time_zone": must be an IANA time zone` }
}

test "whichever member of a listing is damaged, its pharmacy is named" {
  members: [(Str, Str)] = [
    ("id", `"7"`),
    ("name", `"Quay \ud83d"`),
    ("address", `"1 Quay St"`),
    ("location", `{"lat": 0, "lon": 0}`),
    ("time_zone", `"UTC"`),
    ("services", "[]"),
    ("hours", `{"weekly": []}`),
  ]
  var http = serving([page([fakes.each_damaged(members, 7)])])
  expect ask(edit http).damaged.filter_map(damage => damage.id) == ["7"]
}

test "a page that can't be read fails the whole circle" {
  var http = serving([page([listing("a")], `"x"`), each("<html>", `{}`, `{"pharmacies": [`)])
  expect ask(edit http) fails _
}

test "pages that go round in a loop are refused" {
  var http = serving([page([], `"x"`), page([], `"y"`), page([], `"x"`), page([])])
  expect ask(edit http) fails error.Error { status: 502, .. }
  expect http.sent.size == 3
}
