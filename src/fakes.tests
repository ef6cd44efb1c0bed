// A fake directory and a fake changes feed, for a town whose pharmacies are all due north of 0,0.
import json
import server/scenarios { FakeResponse, PeerRequest, Peers, peer_address }
import ./feed

// A pharmacy, as the directory lists it and as the feed reports on it.
pub data Shop {
  id: Text,
  meters: Int,
  name: Text? = none,
  address: Text? = none,
  lists_id: Bool = true,
  time_zone: Text = "Europe/Paris",
  phone: Phone = :absent,
  confirmed_at: Text? = none,
  hours: Text = always_open,  // as JSON, like `services`, so that a test can damage it
  services: Text = `[{"name": "prescriptions"}]`,
  changes: List<Text> = [],  // the members of each of its entries in the feed, apart from its id
  confirmed_in_feed: Text? = none,
  news_of_others: List<News> = [],  // what else the feed says, but only in a reply about this shop
  unlisted_below: Int = 0,          // the directory wrongly leaves it out of smaller circles
  feed_delay: Duration = 0s,        // how long the feed takes when it's asked about this shop
  feed_error: Int? = none,          // the status that it then fails with
}

pub type News = change(id: Text, members: Text) | confirmation(id: Text, at: Text)
pub type Phone = absent | null | text(Text) | number(Int)

pub const every_day = `["mon", "tue", "wed", "thu", "fri", "sat", "sun"]`
pub const always_open: Text = daily("00:00", "24:00")

pub fn daily(from: Str, to: Str) -> Text {
  json.object().raw_list("weekly", [each_day(from, to)]).finish()
}

// Returns one period of the weekly hours or breaks.
pub fn each_day(from: Str, to: Str) -> Text {
  json.object().raw("days", every_day).text("from", from).text("to", to).finish()
}

pub fn hours_of(weekly: [Text], breaks: [Text] = [], holidays: [Text] = []) -> Text {
  json.object()
    .raw_list("weekly", weekly)
    .raw_list("breaks", breaks)
    .raw_list("holidays", holidays)
    .finish()
}

pub fn change(kind: Str, from: Str, until: Str) -> Text {
  "\"type\": \"{kind}\", \"from\": \"{from}\", \"until\": \"{until}\""
}

fn Shop.listing(self) -> Text {
  var listing = json.object()
    .text("name", @name else "{@id} Pharmacy")
    .text("address", @address else "{@meters} North Road")
    .object("location", json.object().float("lat", F64(@meters) / 111_195.08).int("lon", 0))
    .text("time_zone", @time_zone)
    .raw("services", @services)
    .raw("hours", @hours)
  if @lists_id { listing = listing.text("id", @id) }
  if @confirmed_at is some(at) { listing = listing.text("confirmed_at", at) }
  match @phone {
    :absent => listing.finish()
    :null => listing.raw("phone", "null").finish()
    :text(phone) => listing.text("phone", phone).finish()
    :number(phone) => listing.int("phone", phone).finish()
  }
}

pub fn addresses() -> List<Text> {
  ["DIRECTORY_URL={peer_address("directory")}", "CHANGES_URL={peer_address("feed")}"]
}

pub shared type Town {
  pub shops: List<Shop> = [],
  pub radii_asked: List<Int> = [],
  pub center_asked: Text = "",
  pub page_size: Size = 4,
  pub directory_delay: Duration = 0s,  // for each page
  pub pages_never_end: Bool = false,
  pub fixed_cursor: Text? = none,  // every page's `next_cursor`, as JSON
  pub ids_asked: List<Text> = [],
  pub directory_fails_beyond: Int? = none,  // a radius
  pub directory_error: Int = 500,           // the status that it then fails with
}

pub Town is Peers {
  fn respond(edit self, request: PeerRequest) -> FakeResponse {
    match request.route {
      ["GET", "pharmacies"] if request.peer == "directory" => @directory_page(request)
      ["POST", "changes", "search"] if request.peer == "feed" => @feed_reply(request)
      else => FakeResponse { status: 404 }
    }
  }
}

fn Town.directory_page(edit self, request: PeerRequest) -> FakeResponse {
  radius = request.query.get("radius_m")?.to_int() else return FakeResponse { status: 400 }
  first = request.query.get("cursor")?.to_int() else 0
  @center_asked = "{request.query.get("lat") else ""},{request.query.get("lon") else ""}"
  if first == 0 { @radii_asked.push(radius) }
  if @directory_fails_beyond is some(limit) and radius > limit {
    return FakeResponse { status: @directory_error, delay_ms: @directory_delay.ms() }
  }

  if @pages_never_end {
    return FakeResponse {
      body: "\{\"pharmacies\": [], \"next_cursor\": \"{first + 1}\"\}",
      delay_ms: 2_000,
    }
  }

  rest = @shops
    .filter(shop => max(shop.meters, shop.unlisted_below) <= radius)
    .map(shop => shop.listing())[first..]
  cursor = if rest.size > @page_size { "\"{first + @page_size}\"" } else { "null" }
  next = @fixed_cursor else cursor
  FakeResponse {
    body: "\{\"pharmacies\": [{rest.first_items(@page_size).join(",")}], \"next_cursor\": {next}\}",
    delay_ms: @directory_delay.ms(),
  }
}

fn Shop.news(self) -> List<News> {
  var all = @changes.map(members => News.change(@id, members)) + @news_of_others
  if @confirmed_in_feed is some(at) { all.push(:confirmation(@id, at)) }
  all
}

fn Town.feed_reply(edit self, request: PeerRequest) -> FakeResponse {
  ids = json.try_decode<feed.Question>(request.body)?.pharmacy_ids
    else return FakeResponse { status: 400 }
  @ids_asked.extend(ids)

  asked = @shops.filter(shop => ids.has(shop.id))
  var changes = List<Text>(), confirmations = List<Text>()
  for news in asked.flat_map(shop => shop.news()) {
    match news {
      :change(id, members) => changes.push("\{\"pharmacy_id\": \"{id}\", {members}\}")
      :confirmation(id, at) =>
        confirmations.push(json.object().put("pharmacy_id", id).put("at", at).finish())
    }
  }

  FakeResponse {
    status: asked.filter_map(shop => shop.feed_error).first() else 200,
    body: json.object()
      .raw_list("changes", changes)
      .raw_list("confirmations", confirmations)
      .finish(),
    delay_ms: asked.map(shop => shop.feed_delay.ms()).max() else 0,
  }
}

// Returns each way of damaging one of an object's members, so that it's repeated or is a number.
pub fn each_damaged(members: [(Str, Str)], number: Int) -> Text {
  var parts = members.map(((name, value)) => "\"{name}\": {value}")
  at = each(0..members.size)
  as_number = "\"{members[at].0}\": {number}"
  as_null = "\"{members[at].0}\": null"
  sound = parts[at]
  parts[at] = each(as_number, "{sound}, {sound}", "{sound}, {as_null}", "{as_null}, {sound}")
  "\{{parts.join(", ")}\}"
}
