// The directory's API, which lists the pharmacies inside a circle, a page at a time.
import error
import json { Json, RawJson }
import web
import ./pharmacy { Pharmacy, ids_in }
import ./travel { Place }

pub type Directory { api: web.Client }

pub fn at(url: Url) -> Directory {
  retry = web.Retry { max_attempts: 3, time_limit: 15s }
  Directory { api: web.Client { site: web.site(url), timeout: 5s, retry } }
}

// Listings are decoded one by one, so that a damaged one doesn't hide the others.
data Page is Json { pharmacies: List<RawJson>, next_cursor: Text? = none }

// A listing that couldn't be read.
pub data Damage { id: Text?, reason: Text }

pub data Circle { pharmacies: List<Pharmacy> = [], damaged: List<Damage> = [] }

// Someone is waiting for the answer, so a directory can't go on paging forever.
const paging_time_limit: Duration = 1m

// Fails unless every page is read, since the nearest pharmacy could be on any of them.
pub fn Directory.circle(self, center: Place, radius_meters: Int) -> Circle {
  deadline = Clock.monotonic() + paging_time_limit
  path: Url =
    "/pharmacies?lat={center.lat.to_fixed(6)}&lon={center.lon.to_fixed(6)}&radius_m={radius_meters}"
  var circle = Circle {}, cursors = Set<Text>()
  var page = @api.get_json<Page>(path)
  loop {
    for listing in page.pharmacies { circle.add(listing) }

    cursor = page.next_cursor else return circle
    if cursor.is_empty() { return circle }
    if not cursors.add(cursor) or Clock.monotonic() > deadline {
      fail error.new(502, "the directory's pages don't come to an end")
    }

    page = @api.get_json<Page>(path.add_query_param("cursor", cursor))
  }
}

fn Circle.add(edit self, listing: RawJson) {
  pharmacy = listing.decode<Pharmacy>() catch e {
    ids = ids_in(listing, "id")
    if ids.is_empty() { @damaged.push(Damage { id: none, reason: "{e}" }) }
    for id in ids { @damaged.push(Damage { id, reason: "{e}" }) }
    return
  }

  @pharmacies.push(pharmacy)
}
