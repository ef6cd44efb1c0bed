// open-when-you-arrive --lat LAT --lon LON --service NAME [OPTIONS]
//
// DIRECTORY_URL and CHANGES_URL say where the pharmacy directory and the changes feed are.
import cli
import client
import error
import io
import json
import settings
import time
import web
import ./answer { Outcome }
import ./availability { Change }
import ./directory { Directory }
import ./display
import ./feed { Feed }
import ./replies { feed_had_problem, feed_reported }
import ./search
import ./service
import ./timeline { Span }
import ./travel { Place }
import ./trip { Query }

// Finds the nearest pharmacies that will be open, and offering a service, when you arrive.
data Options {
  lat: travel.Latitude,           // where you are, in degrees north
  lon: travel.Longitude,          // and in degrees east
  service: ServiceName,           // what you need, as the directory names it
  at: Departure?,                 // when you leave, such as 2027-03-05T22:00:00+01:00, if not now
  by: travel.Mode = :drive,       // how you travel
  visit: trip.VisitLength = 15m,  // how long you need there, such as 20m
  within: Kilometers?,            // how far to search, if not 5 on foot, 15 by bike or 50 by car
  count: trip.Count = 3,          // how many pharmacies to suggest
  wait: trip.Wait?,               // how long you could put off leaving, such as 2h
  json: Bool,                     // print JSON, for an app to read
  short: Bool,                    // print one line for each pharmacy, for a text message
} where not (short and json), "--short can't be used with --json"

Options is cli.Cli {
  lat as "--lat DEGREES"
  lon as "--lon DEGREES"
  service as "--service NAME"
  at as "--at TIME"
  by as "--by"
  visit as "--visit LENGTH"
  within as "--within KM"
  wait as "--wait LENGTH"
}

type ServiceName = Text where not service.is_blank(it), "can't be blank"
type Kilometers = F64 where 0.001 <= it <= 20_000.0, "must be from 0.001 to 20000"

// This leaves room in the calendar for the day before, the longest journey and the lookahead.
type Departure = Moment where 1 <= time.date(it).year <= 9997, "must be in the years 1 to 9997"

spec fn Options.ask_for(self, query: Query) -> Bool {
  identical(query.place, Place { lat: @lat, lon: @lon })
    and query.leaves_now == (@at is none)
    and (query.leaves_now or @at == query.departure)
    and query.service == @service.trim()
    and query.visit_length == @visit
    and query.mode == @by
    and query.count == @count
    and query.wait == @wait
}

fn Options.query(self, now: Moment) -> Query {
  kilometers = @within else F64(@by.usual_range_km)
  Query {
    place: Place { lat: @lat, lon: @lon },
    departure: @at else now,
    leaves_now: @at is none,
    service: @service.trim(),
    visit_length: @visit,
    mode: @by,
    max_distance: (kilometers * 1000.0).round().to_int(1, travel.max_meters)
      else panic("Kilometers are in range"),
    count: @count,
    wait: @wait,
  }
}

fn connect() -> (Directory, Feed) {
  directory_url =
    settings.url("DIRECTORY_URL") else fail error.bad_request("DIRECTORY_URL isn't set")
  changes_url = settings.url("CHANGES_URL") else fail error.bad_request("CHANGES_URL isn't set")
  (directory.at(directory_url), feed.at(changes_url))
}

// 2 is for a wrong option or setting, and 4 for output that was lost.
table exit_code(outcome: Outcome) -> u8 {
  :found          => 0
  :none_available => 1
  :unknown        => 3
}

// The visit fits before the closing time that's given, and no reported closure comes before that.
spec fn is_safe(suggestion: answer.Suggestion, query: Query) -> Bool {
  stay = Span {
    start: suggestion.arrives_at,
    end: suggestion.closes_at else (suggestion.arrives_at + 24h * 7),
  }

  stay.start + query.visit_length <= (suggestion.service_until else stay.end) <= stay.end
    and every change: Change {
      if change.disruption is :closure and feed_reported(suggestion.id, change) {
        min(change.span.end, stay.end) <= max(change.span.start, stay.start)
      }
    }
}

fn main() -> u8 {
  // The search is for what was asked, and the answer is made from just what it found.
  claim before search.find(_, _, query) {
    any cli.read<Options>(_) returned options { options.ask_for(query) }
  }

  claim before answer.of(findings, query, _) {
    (any search.find(_, _, _) returned found { identical(found, findings) })
      and any cli.read<Options>(_) returned options { options.ask_for(query) }
  }

  // No server is called outside the search's time limit.
  claim never uses web.Http except [search.find_in_time]
  claim search.find_in_time.calls.size <= 1

  // These follow the servers' replies all the way to the answer.
  claim every answer.of(_, query, _) returned reply {
    every suggestion in reply.suggestions { is_safe(suggestion, query) }
  }

  claim every answer.of(_, _, _) returned reply {
    not feed_had_problem() or reply.suggestions.all(each => each.status == :unconfirmed)
  }

  claim every answer.of(_, _, _) returned reply {
    reply.outcome != :none_available or (Directory.circle never failed and not feed_had_problem())
  }

  claim every answer.of(_, query, _) returned reply {
    if reply.later is some(later) {
      every choice in later {
        details = choice.details.value
        is_safe(details, query)
          and (not feed_had_problem() or details.status == :unconfirmed)
          and query.wait is some(wait)
          and query.departure <= choice.leaves_at <= query.departure + wait
      }
    }
  }

  // A short answer is written from the same answer as a full one, which says if the feed failed.
  claim before display.short_text(shown) {
    shown.feed_was_read == not feed_had_problem()
      and any answer.of(_, _, _) returned reply { identical(reply, shown) }
  }

  options = cli.read<Options>("open-when-you-arrive") catch e { return cli.report(e) }
  (listings, changes) = connect() catch e { return io.report(2, "open-when-you-arrive: {e}") }

  var query = options.query(Clock.now())

  // The client would log a try that failed even if the next one worked. A call that fails for good
  // is in the answer's warnings.
  findings = with Http = client.new_pool(quiet: true) {
    search.find_in_time(listings, changes, edit query)
  }

  now = Clock.now()
  reply = answer.of(findings, query, now)

  // As with any log, the answer doesn't depend on this being written.
  if options.short { _ = Stderr.write(display.warnings(reply)) }

  output = if options.json {
    json.encode(reply) + "\n"
  } else if options.short {
    display.short_text(reply)
  } else {
    display.text(reply, query.mode, now)
  }

  io.write_stdout(output) catch e {
    return io.report(4, "open-when-you-arrive: the answer was lost: {e}")
  }

  exit_code(reply.outcome)
}
