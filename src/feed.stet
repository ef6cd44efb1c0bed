// The changes feed's API, which has short-notice changes, and says when pharmacies last confirmed
// their hours.
import json { Json, RawJson }
import tasks
import time
import web
import ./availability { Change, Disruption }
import ./ids { Id, ids_in }
import ./outage
import ./service
import ./timeline { Span }

// An unconfirmed answer soon is more use than a long wait, so the feed gets little time.
const try_time_limit: Duration = 3s
const call_time_limit: Duration = 6s

// `patience` is how much more time may be lost to calls that fail. It starts a little over one
// call's limit, so that a feed that stalls once can still report a closure if it recovers.
pub type Feed { api: web.Client, patience: Duration = call_time_limit + 500ms }

pub fn at(url: Url) -> Feed {
  Feed { api: web.Client { site: web.site(url), timeout: try_time_limit } }
}

// How many pharmacies to ask about in one call.
pub const batch_size = 25

data Confirmation is Json { pharmacy_id: Id, at: Moment }

// If there's a `problem`, some or all of the reply couldn't be read, and the rest is still here.
// The keys are pharmacies' ids.
pub data Report {
  changes: Map<Text, List<Change>> = Map(),
  confirmations: Map<Text, List<Moment>> = Map(),
  problem: Text? = none,
}

pub fn Report.changes_to(self, id: Str) -> [Change] { @changes.get(id) else [] }
pub fn Report.confirmations_of(self, id: Str) -> [Moment] { @confirmations.get(id) else [] }

pub spec fn Report.has(self, id: Str, change: Change) -> Bool { @changes_to(id).has(change) }

// Adds a later reply. Nothing is taken back, and the first problem is kept.
pub fn Report.merge(edit self, later: Report) {
  claim (@problem is none) == (old @problem is none and later.problem is none)
  claim every id: Text, change: Change {
    @has(id, change) == ((old self).has(id, change) or later.has(id, change))
  }

  claim every id: Text {
    later.changes.has(id) or @changes_to(id) == (old self).changes_to(id)
  }

  if @problem is none { @problem = later.problem }
  for id, changes in later.changes {
    invariant every other_id: Text, other: Change {
      @has(other_id, other)
        == ((old self).has(other_id, other)
          or (later.has(other_id, other) and not _rest.has(other_id)))
    }

    @add_changes(id, without(changes, @changes_to(id)))
  }

  for id, moments in later.confirmations {
    for moment in without(moments, @confirmations_of(id)) { @add_confirmation(id, moment) }
  }
}

// Replies may repeat each other, which mustn't fill up memory.
fn without<T: Key + Copy>(items: [T], known: [T]) -> List<T> {
  seen = Set.of(known)
  items.filter(item => not seen.has(item))
}

fn Report.add_changes(edit self, id: Str, changes: [Change]) {
  claim @problem == old @problem
  claim every other_id: Text {
    other_id == id or @changes_to(other_id) == (old self).changes_to(other_id)
  }

  claim every other_id: Text, other: Change {
    @has(other_id, other)
      == ((old self).has(other_id, other) or (other_id == id and changes.has(other)))
  }

  @changes.get_or_insert(id, []).extend(changes)
}

fn Report.add_confirmation(edit self, id: Str, moment: Moment) {
  claim identical(@changes, old @changes) and @problem == old @problem

  @confirmations.get_or_insert(id, []).push(moment)
}

pub data Question is Json { pharmacy_ids: List<Text>, since: Moment }

// Each part is decoded by itself, so that damage to one can't hide a closure in another. `changes`
// has no default, or any JSON object would pass for "nothing has changed".
data Reply is Json { changes: List<RawJson>, confirmations: RawJson? = none }

spec fn Reply.is_intact(self) -> Bool {
  (every raw in @changes { raw.decode<Entry>() returns _ })
    and (if @confirmations is some(list) { are_sound_confirmations(list) })
}

spec fn are_sound_confirmations(list: RawJson) -> Bool {
  list.decode<List<RawJson>?>() returns parts
    and every raw in (parts else []) { raw.decode<Confirmation>() returns _ }
}

// A change is kept under its own pharmacy, and a damaged one closes any pharmacy that it names.
spec fn Report.accounts_for(self, raw: RawJson, since: Moment) -> Bool {
  every id: Text, change: Change {
    if says(raw, since, id, change) { @has(id, change) }
  }
}

spec fn says(raw: RawJson, since: Moment, id: Str, change: Change) -> Bool {
  opaque
  if raw.decode<Entry>() returns entry {
    return id == entry.pharmacy_id and change == entry.change()
  }

  ids_in(raw, "pharmacy_id").has(id)
    and change == Change { disruption: :closure, span: Span { start: since, end: further_notice } }
}

const out_of_time = "time ran out"

fn is_out_of_time() -> Bool { tasks.is_canceled() }

// Asks about these pharmacies' changes that haven't ended by `since`, unless the task's deadline
// has passed.
pub fn Feed.report(edit self, ids: [Text], since: Moment) -> Report {
  claim if web.Client.post_json failed _ { result.problem is not none }

  // There's a problem unless a reply came and every part of it could be read.
  claim (result.problem is none)
    == any web.Client.post_json<Reply>(_, _, _, _) returned reply { reply.is_intact() }

  // Damage to one part loses no change in another.
  claim every web.Client.post_json<Reply>(_, _, _, _) returned reply {
    every raw in reply.changes { result.accounts_for(raw, since) }
  }

  // No change is made up, or given to another pharmacy.
  claim every id: Text, change: Change {
    if result.has(id, change) {
      any web.Client.post_json<Reply>(_, _, _, _) returned reply {
        any raw in reply.changes { says(raw, since, id, change) }
      }
    }
  }

  // While there's patience and time left, the feed really is asked, and about just this.
  claim if old @patience > 0s { web.Client.post_json called or is_out_of_time returned true }
  claim before web.Client.post_json<Reply>(_, _, body, _) {
    body == json.encode(Question { pharmacy_ids: ids, since })
  }

  if @patience <= 0s {
    return Report { problem: "it has been failing for too long" }
  }

  if is_out_of_time() { return Report { problem: out_of_time } }

  // However little patience is left, a feed that has recovered needs a whole try to be heard.
  time_limit = min(call_time_limit, max(@patience, try_time_limit))
  @api.retry = outage.retry_within(time_limit)
  started = Clock.monotonic()
  body = json.encode(Question { pharmacy_ids: ids, since })
  reply = @api.post_json<Reply>("/changes/search", body, effect: :reads) catch e {
    @patience -= Clock.monotonic() - started
    return Report { problem: if is_out_of_time() { out_of_time } else { e.operator_message() } }
  }

  read_reply(reply, since)
}

fn read_reply(reply: Reply, since: Moment) -> Report {
  claim (result.problem is none) == reply.is_intact()
  claim every raw in reply.changes { result.accounts_for(raw, since) }
  claim every id: Text, change: Change {
    if result.has(id, change) {
      any raw in reply.changes { says(raw, since, id, change) }
    }
  }

  var report = Report {}
  for at, each in reply.changes {
    invariant (report.problem is none)
      == every raw in reply.changes[..at] { raw.decode<Entry>() returns _ }
    invariant every raw in reply.changes[..at] { report.accounts_for(raw, since) }
    invariant every id: Text, change: Change {
      if report.has(id, change) {
        any raw in reply.changes[..at] { says(raw, since, id, change) }
      }
    }

    report.read_change(each, since)
  }

  if reply.confirmations is some(list) { report.read_confirmations(list) }

  report
}

fn Report.read_confirmations(edit self, list: RawJson) {
  claim identical(@changes, old @changes)
  claim (@problem is none) == (old @problem is none and are_sound_confirmations(list))

  parts = list.decode<List<RawJson>?>() catch e {
    @problem = "the confirmations are damaged: {e}"
    return
  } else []

  for at, raw in parts {
    invariant (@problem is none)
      == (old @problem is none
        and every each in parts[..at] { each.decode<Confirmation>() returns _ })

    confirmation = raw.decode<Confirmation>() catch e {
      @problem = "a confirmation is damaged: {e}"
      continue
    }

    @add_confirmation(confirmation.pharmacy_id, confirmation.at)
  }
}

data Entry {
  pharmacy_id: Id,
  kind: Text,
  service: Text? = none,
  from: Moment,
  until: Moment? = none,
} where not (until is some(end) and end <= from), "must end after it begins"

Entry is Json { kind as "type" }

// The end of a change that has none. It's later than any time that can be written.
const further_notice = Moment.from_ms(time.max_millis) + 24h

fn Report.read_change(edit self, raw: RawJson, since: Moment) {
  claim (@problem is none) == (old @problem is none and raw.decode<Entry>() returns _)
  claim every id: Text, change: Change {
    @has(id, change) == ((old self).has(id, change) or says(raw, since, id, change))
  }

  entry = raw.decode<Entry>() catch e {
    @problem = "a change is damaged: {e}"

    // Something is wrong at this pharmacy, and we can't tell what or when.
    closed = Change { disruption: :closure, span: Span { start: since, end: further_notice } }
    ids = ids_in(raw, "pharmacy_id")
    for at, id in ids {
      invariant every other_id: Text, other: Change {
        @has(other_id, other)
          == ((old self).has(other_id, other) or (ids[..at].has(other_id) and other == closed))
      }

      @add_changes(id, [closed])
    }

    return
  }

  @add_changes(entry.pharmacy_id, [entry.change()])
}

fn Entry.change(self) -> Change {
  claim if @kind == "closure" { result.disruption is :closure }

  // It covers all of the time that was reported, and one with no end outlasts the calendar.
  claim every moment: Moment {
    if @from <= moment < (@until else Moment.from_ms(time.max_millis)) {
      result.span.covers(moment)
    }
  }

  Change { disruption: @disruption(), span: Span { start: @from, end: @until else further_notice } }
}

// A type that we don't know counts as a closure, as does a suspension that names no service.
fn Entry.disruption(self) -> Disruption {
  if @kind == "pharmacist_absence" { return :pharmacist_absence }
  if @kind == "suspension" and @service is some(name) and not service.is_blank(name) {
    return :suspension(name)
  }

  :closure
}
