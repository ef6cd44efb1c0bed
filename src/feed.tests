import ./fakes

fn hour(number: Int) -> Moment { Moment.epoch() + 1h * number }

fn ask(body: Str, status: u16 = 200) -> Report {
  with Http = web.FakeHttp { replies: [web.reply(status, body)] } {
    var feed = at("https://changes.example")
    feed.report(["a", "b"], hour(0))
  }
}

fn reply_of(changes: [Text]) -> Text { "\{\"changes\": [{changes.join(",")}]\}" }

// A change to pharmacy "a", from 01:00 to 02:00.
fn change(fields: Str) -> Text {
  times = `"from": "1970-01-01T01:00:00Z", "until": "1970-01-01T03:00:00+01:00"`
  "\{\"pharmacy_id\": \"a\", {fields}, {times}\}"
}

const closure = Change { disruption: :closure, span: Span { start: hour(1), end: hour(2) } }

fn disruption_of(fields: Str) -> Disruption {
  ask(reply_of([change(fields)])).changes_to("a")[0].disruption
}

test "the request names the time and each pharmacy" {
  var http = web.FakeHttp { replies: [web.reply(200, reply_of([]))] }
  with Http = edit http {
    var feed = at("https://changes.example")
    expect feed.report(["a", "b&c"], hour(1)) == Report {}
  }

  expect Str(http.sent[0].url) == "https://changes.example/changes/search"
  expect http.sent[0].body
    == `{"pharmacy_ids":["a","b&c"],"since":"1970-01-01T01:00:00.000Z"}`.bytes
}

test "a change belongs to the pharmacy that it names" {
  report = ask(reply_of([change(`"type": "closure"`)]))
  expect report.problem is none
  expect report.changes_to("a") == [closure]
  expect report.changes_to("b").is_empty()
}

test disruption_of {
  `"type": "pharmacist_absence"`               => :pharmacist_absence
  `"type": "suspension", "service": "flu"`     => :suspension("flu")
  `"type": "suspension"`                       => :closure
  `"type": "suspension", "service": " \u00a0"` => :closure
  `"type": "suspension", "service": "\u200e"`  => :closure
  `"type": "flood"`                            => :closure
}

test "a change with no end lasts until further notice" {
  report =
    ask(reply_of([`{"pharmacy_id": "a", "type": "closure", "from": "1969-01-01T00:00:00Z"}`]))
  expect report.changes_to("a")[0].span.covers(Moment.from_ms(time.max_millis))
}

test "an error, or a reply that isn't a feed, is a problem" {
  expect ask(reply_of([]), each(204, 404, 500)).problem is not none
  expect ask(each("", "<html>", `{}`, `{"changes": null}`, `{"changes": [`)).problem is not none
}

test "a second list of changes can't quietly replace the first" {
  expect ask("\{\"changes\": [{change(`"type": "closure"`)}], \"changes\": []\}").problem
    is not none
}

test "a damaged change closes its pharmacy, and hides no other" {
  damaged = each(
    `{"pharmacy_id": "b", "type": "closure", "from": "tonight"}`,
    `{"pharmacy_id": "b", "type": "closure", "from": "1970-01-02T00:00:00Z", "until": "1970-01-01T00:00:00Z"}`,
  )
  report = ask(reply_of([damaged, "7", change(`"type": "closure"`)]))
  expect report.problem is not none
  expect report.changes_to("a") == [closure]
  expect report.changes_to("b")
    == [Change { disruption: :closure, span: Span { start: hour(0), end: further_notice } }]
}

test "a closure whose id is a number closes that pharmacy" {
  report = ask(reply_of([change(`"type": "closure"`).replace(`"a"`, "7")]))
  expect report.problem is not none and report.changes_to("7").size == 1
}

test "whichever member of a change is damaged, its pharmacy is closed" {
  members: [(Str, Str)] = [
    ("pharmacy_id", `"7"`),
    ("type", `"closure"`),
    ("from", `"1970-01-01T01:00:00Z"`),
  ]
  report = ask(reply_of([fakes.each_damaged(members, 7)]))
  expect report.problem is not none and report.changes.keys() == ["7"]
}

test "a closure with an empty id is damage" {
  expect ask(reply_of([change(`"type": "closure"`).replace(`"a"`, `""`)])).problem is not none
}

test "any part whose id couldn't be a pharmacy's is damage" {
  id = each(`""`, `"   "`, `"\t\u00a0"`, "null", "[]")
  confirmation = "[\{\"pharmacy_id\": {id}, \"at\": \"1970-01-01T05:00:00Z\"\}]"
  expect with_confirmations(confirmation).problem is not none

  kind = each("closure", "pharmacist_absence", "suspension")
  expect ask(reply_of([change("\"type\": \"{kind}\"").replace(`"a"`, id)])).problem is not none
}

fn with_confirmations(list: Str) -> Report {
  ask("\{\"changes\": [{change(`"type": "closure"`)}], \"confirmations\": {list}\}")
}

test "confirmations are read, and damage to them hides no closure" {
  report = with_confirmations(`[{"pharmacy_id": "b", "at": "1970-01-01T05:00:00Z"}]`)
  expect report.confirmations_of("b") == [hour(5)] and report.confirmations_of("a").is_empty()
  expect with_confirmations("null").problem is none

  damaged = with_confirmations(each("7", `[{"pharmacy_id": "b"}]`))
  expect damaged.problem is not none and damaged.changes_to("a") == [closure]
}

test "a damaged confirmation doesn't hide another pharmacy's" {
  report = with_confirmations(
    `[{"pharmacy_id": "b", "at": "1970-01-01T05:00:00Z"}, {"pharmacy_id": "a", "at": null}]`
  )
  expect report.confirmations_of("b") == [hour(5)]
}

test "every sound confirmation is kept, wherever damage falls among them" (are_sound: List<Bool>) {
  var parts = List<Text>(), expected = List<Moment>()
  for index, is_sound in are_sound {
    at = if is_sound { "{hour(index)}" } else { "today" }
    parts.push("\{\"pharmacy_id\": \"b\", \"at\": \"{at}\"\}")
    if is_sound { expected.push(hour(index)) }
  }

  report = with_confirmations("[{parts.join(",")}]")
  expect report.confirmations_of("b") == expected
  expect (report.problem is not none) == are_sound.has(false)
}
