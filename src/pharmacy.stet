// A pharmacy, as the directory lists it.
import json { Json, RawJson }
import tzdata
import unicode
import zone { Zone }
import ./hours { Hours }
import ./ids { Id }
import ./service { Service }
import ./travel { Place }

pub type ZoneName = Text where tzdata.load(it) is not none, "must be an IANA time zone"

pub data Pharmacy {
  id: Id,
  name: Text,
  address: Text,
  phone: Text? = none,
  location: Place,
  time_zone: ZoneName,
  services: List<Service>,
  hours: Hours,
  confirmed_at: Moment? = none,
}

// A visit doesn't depend on these two, so each is decoded by itself, and can't damage the listing.
Pharmacy is Json {
  skip phone
  skip confirmed_at
}

data ListedPhone is Json { phone: Phone? = none }
data ListedConfirmation is Json { confirmed_at: Moment? = none }

type Phone = Text where not it.chars.all(c => c.is_space() or unicode.is_default_ignorable(c))

// Fails if the listing is damaged.
pub fn from_listing(listing: RawJson) -> Pharmacy {
  Pharmacy {
    ..listing.decode<Pharmacy>(),
    phone: json.try_decode<ListedPhone>(listing.text())?.phone,
    confirmed_at: json.try_decode<ListedConfirmation>(listing.text())?.confirmed_at,
  }
}

pub fn zone_named(name: ZoneName) -> Zone {
  tzdata.load(name) else panic("a ZoneName names a zone")
}

pub fn Pharmacy.service_named(self, name: Str) -> Service? { service.find(@services, name) }

// Whether two listings give the same place, services and hours, however they're written.
pub fn Pharmacy.agrees_with(self, other: Pharmacy) -> Bool {
  @location == other.location
    and @time_zone == other.time_zone
    and service.lists_agree(@services, other.services)
    and @hours.agrees_with(other.hours)
}
