// Decides whether one visit to one pharmacy will work, from its regular hours and temporary
// changes.
import ./service { Service }
import ./timeline { Span, Timeline }

pub type Disruption = closure | pharmacist_absence | suspension(service: Text)

// A change can only take time away from the regular hours.
pub data Change { disruption: Disruption, span: Span }

fn Disruption.stops(self, service: Service) -> Bool {
  claim result
    == (self is :closure
      or (self is :pharmacist_absence and service.needs_pharmacist)
      or (self is :suspension(name) and service.is_named(name)))

  match self {
    :closure => true
    :pharmacist_absence => service.needs_pharmacist
    :suspension(name) => service.is_named(name)
  }
}

pub spec fn is_open(regular: Timeline, changes: [Change], moment: Moment) -> Bool {
  regular.is_available(moment)
    and not changes.any(change => change.disruption is :closure and change.span.covers(moment))
}

pub spec fn is_served(
  regular: Timeline,
  changes: [Change],
  service: Service,
  moment: Moment,
) -> Bool {
  regular.is_available(moment)
    and not changes.any(change => change.disruption.stops(service) and change.span.covers(moment))
}

// When the doors next close after an arrival, and when the service next stops, which may be sooner.
pub data Opening { closes: Moment, service_ends: Moment }

pub spec fn Opening.is_exact(
  self,
  regular: Timeline,
  changes: [Change],
  service: Service,
  arrival: Moment,
) -> Bool {
  opaque
  not is_served(regular, changes, service, @service_ends)
    and not is_open(regular, changes, @closes)
    and (every moment: Moment {
      if arrival <= moment < @service_ends { is_served(regular, changes, service, moment) }
    })
    and every moment: Moment {
      if arrival <= moment < @closes { is_open(regular, changes, moment) }
    }
}

// Returns none unless the service is available for the whole visit.
pub fn opening_for(
  regular: Timeline,
  changes: [Change],
  service: Service,
  visit: Span,
) -> Opening? {
  require visit.start < visit.end

  // A visit is accepted exactly when the service is available at every moment of it.
  claim if result is some(opening) { visit.end <= opening.service_ends <= opening.closes }
  claim if result is none {
    any moment: Moment {
      visit.covers(moment) and not is_served(regular, changes, service, moment)
    }
  }

  claim if result is some(opening) { opening.is_exact(regular, changes, service, visit.start) }

  // Whatever the regular hours say, nobody meets a locked door, or waits for an absent pharmacist.
  claim if result is not none {
    every change in changes {
      if change.disruption is :closure
          or (change.disruption is :pharmacist_absence and service.needs_pharmacist) {
        min(change.span.end, visit.end) <= max(change.span.start, visit.start)
      }
    }
  }

  var closes = regular.available_until(visit.start), service_ends = closes
  for change in changes {
    if change.disruption is :closure { closes = change.span.cuts_short(visit.start, closes) }
    if change.disruption.stops(service) {
      service_ends = change.span.cuts_short(visit.start, service_ends)
    }
  }

  if service_ends < visit.end { return none }
  Opening { closes, service_ends }
}

// Returns the regular hours, less every change that stops this service.
pub fn service_hours(regular: Timeline, changes: [Change], service: Service) -> Timeline {
  claim every moment: Moment {
    result.is_available(moment) == is_served(regular, changes, service, moment)
  }

  stops = changes.filter(change => change.disruption.stops(service)).map(change => change.span)
  Timeline { ..regular, blocked: regular.blocked + stops }
}
