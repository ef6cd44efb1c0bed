// The directory's API, which lists the pharmacies inside a circle, a page at a time.
import error
import json { Json, RawJson }
import tasks
import web
import ./ids { ids_in }
import ./outage
import ./pharmacy { Pharmacy, from_listing }
import ./travel { Place }

pub type Directory { api: web.Client }

pub fn at(url: Url) -> Directory {
  retry = outage.retry_within(15s)
  Directory { api: web.Client { site: web.site(url), timeout: 5s, retry } }
}

// Listings are decoded one by one, so that a damaged one doesn't hide the others.
data Page is Json { pharmacies: List<RawJson>, next_cursor: Text? = none }

// A listing that couldn't be read.
pub data Damage { id: Text?, reason: Text }

pub data Circle { pharmacies: List<Pharmacy> = [], damaged: List<Damage> = [] }

pub spec fn Circle.lists(self, pharmacy: Pharmacy) -> Bool {
  opaque
  any listing in @pharmacies { identical(listing, pharmacy) }
}

// A sound listing is kept, and a damaged one doesn't go unnoticed.
spec fn Circle.keeps(self, listing: RawJson) -> Bool {
  if from_listing(listing) returns pharmacy {
    any kept in @pharmacies { identical(kept, pharmacy) }
  } else {
    not @damaged.is_empty()
  }
}

spec fn describes(listing: RawJson, pharmacy: Pharmacy) -> Bool {
  opaque
  from_listing(listing) returns decoded and identical(decoded, pharmacy)
}

spec fn is_damaged_listing_of(listing: RawJson, id: Str) -> Bool {
  opaque
  not (from_listing(listing) returns _) and ids_in(listing, "id").has(id)
}

// Each pharmacy came from a sound listing, and each that's blamed has a damaged one of its own.
spec fn Circle.is_from_pages(self) -> Bool {
  (every pharmacy in @pharmacies {
    any web.Client.get_json<Page>(_, _) returned page {
      any listing in page.pharmacies { describes(listing, pharmacy) }
    }
  })
    and every damage in @damaged {
      if damage.id is some(id) {
        any web.Client.get_json<Page>(_, _) returned page {
          any listing in page.pharmacies { is_damaged_listing_of(listing, id) }
        }
      }
    }
}

// Fails unless every page is read by the task's deadline, since the nearest pharmacy could be on
// any of them.
pub fn Directory.circle(self, center: Place, radius_meters: Int) -> Circle {
  claim if succeeds { result.is_from_pages() }

  // A circle that was cut short never passes for a whole one.
  claim if succeeds {
    web.Client.get_json never failed and any web.Client.get_json<Page>(_, _) returned page {
      not (page.next_cursor is some(cursor) and not cursor.is_empty())
    }
  }

  // Damage to one listing loses no other.
  claim if succeeds {
    every web.Client.get_json<Page>(_, _) returned page {
      every listing in page.pharmacies { result.keeps(listing) }
    }
  }

  path: Url =
    "/pharmacies?lat={center.lat.to_fixed(6)}&lon={center.lon.to_fixed(6)}&radius_m={radius_meters}"
  var circle = Circle {}, cursors = Set<Text>()
  var page_path = path
  loop {
    // The circle holds only what the pages so far said, and loses none of their listings.
    invariant circle.is_from_pages()
    invariant every web.Client.get_json<Page>(_, _) returned page {
      every listing in page.pharmacies { circle.keeps(listing) }
    }

    page = @page(page_path)
    for at, listing in page.pharmacies {
      invariant every other in page.pharmacies[..at] { circle.keeps(other) }

      circle.add(listing)
    }

    cursor = page.next_cursor else return circle
    if cursor.is_empty() { return circle }
    if not cursors.add(cursor) {
      fail error.new(502, "the directory's pages don't come to an end")
    }

    page_path = path.add_query_param("cursor", cursor)
  }
}

fn Directory.page(self, path: Url) -> Page {
  @api.get_json<Page>(path) catch e {
    fail if tasks.is_canceled() { error.new(504, "time ran out") } else { e }
  }
}

fn Circle.add(edit self, listing: RawJson) {
  claim @keeps(listing)
  claim every other: RawJson {
    if (old self).keeps(other) { @keeps(other) }
  }

  claim every pharmacy in @pharmacies {
    describes(listing, pharmacy) or any kept in old @pharmacies { identical(kept, pharmacy) }
  }

  claim every damage in @damaged {
    if damage.id is some(id) {
      (old @damaged).has(damage) or is_damaged_listing_of(listing, id)
    }
  }

  pharmacy = from_listing(listing) catch e {
    ids = ids_in(listing, "id")
    if ids.is_empty() { @damaged.push(Damage { id: none, reason: "{e}" }) }
    for id in ids { @damaged.push(Damage { id, reason: "{e}" }) }
    return
  }

  @pharmacies.push(pharmacy)
}
