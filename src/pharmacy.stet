// A pharmacy, as the directory lists it.
import json { Json }
import tzdata
import zone { Zone }
import ./availability { Service }
import ./hours { Hours }
import ./travel { Place }

pub type Id = Text where not it.is_empty(), "can't be empty"
pub type ZoneName = Text where tzdata.load(it) is not none, "must be an IANA time zone"

pub data Pharmacy is Json {
  id: Id,
  name: Text,
  address: Text,
  phone: Text? = none,
  location: Place,
  time_zone: ZoneName,
  services: List<Service>,
  hours: Hours,
  confirmed_at: Moment? = none,
}

pub fn Pharmacy.local_zone(self) -> Zone {
  tzdata.load(@time_zone) else panic("a ZoneName names a zone")
}
