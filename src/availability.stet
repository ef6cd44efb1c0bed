// Decides whether one visit to one pharmacy will work, from its regular hours and temporary
// changes.
import json { Json }
import text_search
import unicode
import ./timeline { Span, Timeline }

// Unless the directory says otherwise, a service stops when the pharmacist is away.
pub data Service { name: Text, needs_pharmacist: Bool = true }

// A listing may write null, which says nothing.
pub data ListedService is Json { name: Text, needs_pharmacist: Bool? = none }

pub Service is StandIn {
  fn stand_in(self) -> ListedService {
    ListedService { name: @name, needs_pharmacist: @needs_pharmacist }
  }

  fn from_stand_in(take listed: ListedService) -> Service? {
    Service { name: listed.name, needs_pharmacist: listed.needs_pharmacist else true }
  }
}

// People type and paste these names, so case, accents, spaces, punctuation and invisible characters
// don't count. Always compare them by this key, which is empty if the name is blank.
pub fn service_key(name: Str) -> Text {
  plain = if name.is_ascii() { name.lower_ascii() } else { without_case_or_accents(name) }
  var key = ""
  for char in plain.chars {
    if not is_space_or_punctuation(char) { key.push_char(char) }
  }

  key
}

fn without_case_or_accents(name: Str) -> Text {
  visible = unicode.split_where(name, unicode.is_default_ignorable).join("")

  // `fold` drops accents, and joins the Turkish i's, but doesn't know every capital or accented
  // letter.
  text_search.fold(unicode.nfd(unicode.name_key(visible)))
}

// A modifier symbol is an accent by itself, such as ´, which often stands in for an apostrophe.
fn is_space_or_punctuation(char: Char) -> Bool {
  category = unicode.category(char)
  char.is_space() or category.label.starts_with("P") or category == :modifier_symbol
}

pub fn Service.is_named(self, name: Str) -> Bool { service_key(@name) == service_key(name) }

pub type Disruption = closure | pharmacist_absence | suspension(service: Text)

// A change can only take time away from the regular hours.
pub data Change { disruption: Disruption, span: Span }

fn Disruption.stops(self, service: Service) -> Bool {
  claim result
    == (self is :closure
      or (self is :pharmacist_absence and service.needs_pharmacist)
      or (self is :suspension(name) and service.is_named(name)))

  match self {
    :closure => true
    :pharmacist_absence => service.needs_pharmacist
    :suspension(name) => service.is_named(name)
  }
}

pub spec fn is_open(regular: Timeline, changes: [Change], moment: Moment) -> Bool {
  regular.is_available(moment)
    and not changes.any(change => change.disruption is :closure and change.span.covers(moment))
}

pub spec fn is_served(
  regular: Timeline,
  changes: [Change],
  service: Service,
  moment: Moment,
) -> Bool {
  regular.is_available(moment)
    and not changes.any(change => change.disruption.stops(service) and change.span.covers(moment))
}

// When the doors next close after an arrival, and when the service next stops, which may be sooner.
pub data Opening { closes: Moment, service_ends: Moment }

pub spec fn Opening.is_exact(
  self,
  regular: Timeline,
  changes: [Change],
  service: Service,
  arrival: Moment,
) -> Bool {
  opaque
  not is_served(regular, changes, service, @service_ends)
    and not is_open(regular, changes, @closes)
    and (every moment: Moment {
      if arrival <= moment < @service_ends { is_served(regular, changes, service, moment) }
    })
    and every moment: Moment {
      if arrival <= moment < @closes { is_open(regular, changes, moment) }
    }
}

// Returns none unless the service is available for the whole visit.
pub fn opening_for(
  regular: Timeline,
  changes: [Change],
  service: Service,
  visit: Span,
) -> Opening? {
  require visit.start < visit.end

  // A visit is accepted exactly when the service is available at every moment of it.
  claim if result is some(opening) { visit.end <= opening.service_ends <= opening.closes }
  claim if result is none {
    any moment: Moment {
      visit.covers(moment) and not is_served(regular, changes, service, moment)
    }
  }

  claim if result is some(opening) { opening.is_exact(regular, changes, service, visit.start) }

  // Whatever the regular hours say, nobody meets a locked door, or waits for an absent pharmacist.
  claim if result is not none {
    every change in changes {
      if change.disruption is :closure
          or (change.disruption is :pharmacist_absence and service.needs_pharmacist) {
        min(change.span.end, visit.end) <= max(change.span.start, visit.start)
      }
    }
  }

  var closes = regular.available_until(visit.start), service_ends = closes
  for change in changes {
    if change.disruption is :closure { closes = change.span.cuts_short(visit.start, closes) }
    if change.disruption.stops(service) {
      service_ends = change.span.cuts_short(visit.start, service_ends)
    }
  }

  if service_ends < visit.end { return none }
  Opening { closes, service_ends }
}

// Returns the regular hours, less every change that stops this service.
pub fn service_hours(regular: Timeline, changes: [Change], service: Service) -> Timeline {
  claim every moment: Moment {
    result.is_available(moment) == is_served(regular, changes, service, moment)
  }

  stops = changes.filter(change => change.disruption.stops(service)).map(change => change.span)
  Timeline { ..regular, blocked: regular.blocked + stops }
}
