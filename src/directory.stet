// The directory's API, which lists the pharmacies inside a circle, a page at a time.
import error
import json { Json, RawJson }
import tasks
import web
import ./pharmacy { Pharmacy, ids_in }
import ./travel { Place }

pub type Directory { api: web.Client }

pub fn at(url: Url) -> Directory {
  retry = web.Retry { max_attempts: 3, time_limit: 15s }
  Directory { api: web.Client { site: web.site(url), timeout: 5s, retry } }
}

// Listings are decoded one by one, so that a damaged one doesn't hide the others.
data Page is Json { pharmacies: List<RawJson>, next_cursor: Text? = none }

// A listing that couldn't be read.
pub data Damage { id: Text?, reason: Text }

pub data Circle { pharmacies: List<Pharmacy> = [], damaged: List<Damage> = [] }

// Fails unless every page is read by the task's deadline, since the nearest pharmacy could be on
// any of them.
pub fn Directory.circle(self, center: Place, radius_meters: Int) -> Circle {
  path: Url =
    "/pharmacies?lat={center.lat.to_fixed(6)}&lon={center.lon.to_fixed(6)}&radius_m={radius_meters}"
  var circle = Circle {}, cursors = Set<Text>()
  var page = @page(path)
  loop {
    for listing in page.pharmacies { circle.add(listing) }

    cursor = page.next_cursor else return circle
    if cursor.is_empty() { return circle }
    if not cursors.add(cursor) {
      fail error.new(502, "the directory's pages don't come to an end")
    }

    page = @page(path.add_query_param("cursor", cursor))
  }
}

fn Directory.page(self, path: Url) -> Page {
  @api.get_json<Page>(path) catch e {
    fail if tasks.is_canceled() { error.new(504, "time ran out") } else { e }
  }
}

fn Circle.add(edit self, listing: RawJson) {
  pharmacy = listing.decode<Pharmacy>() catch e {
    ids = ids_in(listing, "id")
    if ids.is_empty() { @damaged.push(Damage { id: none, reason: "{e}" }) }
    for id in ids { @damaged.push(Damage { id, reason: "{e}" }) }
    return
  }

  @pharmacies.push(pharmacy)
}
