// A pharmacy, as the directory lists it.
import json { Json }
import tzdata
import zone { Zone }
import ./availability { Service }
import ./hours { Hours }
import ./travel { Place }

pub type Id = Text where not it.is_blank(), "can't be blank"
pub type ZoneName = Text where tzdata.load(it) is not none, "must be an IANA time zone"

pub data Pharmacy is Json {
  id: Id,
  name: Text,
  address: Text,
  phone: Text? = none,
  location: Place,
  time_zone: ZoneName,
  services: List<Service>,
  hours: Hours,
  confirmed_at: Moment? = none,
}

pub fn Pharmacy.local_zone(self) -> Zone {
  tzdata.load(@time_zone) else panic("a ZoneName names a zone")
}

// If a service is listed twice, it needs a pharmacist if either entry says so.
pub fn Pharmacy.service_named(self, name: Str) -> Service? {
  claim (result is not none) == @services.any(each => each.is_named(name))
  claim if result is some(service) {
    service.name == name
      and service.needs_pharmacist
        == @services.any(each => each.is_named(name) and each.needs_pharmacist)
  }

  entries = @services.filter(service => service.is_named(name))
  if entries.is_empty() { return none }
  Service { name, needs_pharmacist: entries.any(service => service.needs_pharmacist) }
}

// Whether two listings give the same place, services and hours, however they're written.
pub fn Pharmacy.agrees_with(self, other: Pharmacy) -> Bool {
  @location == other.location
    and @time_zone == other.time_zone
    and (@services == other.services or by_key(@services) == by_key(other.services))
    and @hours.agrees_with(other.hours)
}

// Says whether each service needs a pharmacist.
fn by_key(services: [Service]) -> Map<Text, Bool> {
  var needs = Map<Text, Bool>()
  for service in services {
    edit needs_pharmacist = needs.get_or_insert(availability.service_key(service.name), false)
    if service.needs_pharmacist { needs_pharmacist = true }
  }

  needs
}
