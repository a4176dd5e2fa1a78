// The record of what was paused, restored or removed while paused, and of the bookings that took
// effect. It covers all customers, in the order that things happened.
import json { Json }
import server/store
import ./account { Account, is_pause, is_removal, is_restore }
import ./limits { Limits }
import ./packed_ids { PackedIds }

// A page has to fit in what little memory a request gets once the store is full.
const max_page_events = 100
const max_page_ids = 5_000

// That's 30 days, and an hour more so that a correction of the clock can't cut them short.
const lifetime = 24h * 30 + 1h

pub type Cause = booking | subscription | favorites | registration | removal

// Callers are shown all of an event.
pub data Event is Json {
  at: Moment,
  customer: Text,
  cause: Cause,
  limits: Limits,
  pauses: PackedIds,
  restores: PackedIds,
  removed: PackedIds = PackedIds([]),  // only those that were paused
}

// The event lists all that a change paused, restored and removed while paused, and nothing else.
pub spec fn Event.describes(self, before: Account, after: Account) -> Bool {
  @limits == after.limits and every id: Text {
    @pauses.has(id) == is_pause(before, after, id)
      and @restores.has(id) == is_restore(before, after, id)
      and @removed.has(id) == is_removal(before, after, id)
  }
}

// The same, for the removal of a whole customer.
pub spec fn Event.describes_end_of(self, before: Account) -> Bool {
  @cause is :removal and @limits == before.limits and every id: Text {
    not @pauses.has(id)
      and not @restores.has(id)
      and @removed.has(id) == before.has_resource(id, active: false)
  }
}

// What a follower makes of the event, for one of its customer's resources.
pub spec fn Event.leaves_paused(self, id: Text, was_paused: Bool) -> Bool {
  (was_paused or @pauses.has(id)) and not @restores.has(id) and not @removed.has(id)
}

fn Event.id_count(self) -> Int { @pauses.size + @restores.size + @removed.size }

fn Event.expires_at(self) -> Moment { @at + lifetime }

pub data EventIndexes { expires: store.Due }

pub EventIndexes is store.Indexes<Int, Event> {
  fn add_keys(edit self, _seq: Int, event: Event) { @expires.add(event.expires_at()) }
}

pub type Feed {
  // by seq
  pub readonly events: store.Table<Int, Event, store.InMemory, EventIndexes> = store.Table(),
  pub readonly last_seq: Int = 0,
  last_dropped: Int = 0,
}

pub Feed is store.Tables

pub fn Feed.new() -> Feed { Feed {} }

// The event that a change added.
pub spec fn Feed.added_since(self, before: Feed) -> Event? {
  if @last_seq == before.last_seq + 1 { @events.row(@last_seq) } else { none }
}

// A change adds one event at most, under the next seq. It edits none, and drops only old ones.
pub spec fn Feed.follows(self, before: Feed, now: Moment) -> Bool {
  has_added = @added_since(before) is not none
  (has_added or @last_seq == before.last_seq) and every seq: Int {
    match (before.events.row(seq), @events.row(seq)) {
      (none, none) => true
      (none, some(added)) => has_added and seq == @last_seq and added.at == now
      (some(was), some(kept)) => kept == was
      (some(dropped), none) => dropped.at + 24h * 30 <= now
    }
  }
}

// Adds the event for a change to an account, if the change calls for one.
pub fn Feed.record(
  edit self,
  customer: Str,
  cause: Cause,
  before: Account,
  after: Account,
  at: Moment,
) {
  @add(Event {
    at,
    customer,
    cause,
    limits: after.limits,
    pauses: PackedIds(after.pauses_since(before)),
    restores: PackedIds(after.restores_since(before)),
    removed: PackedIds(after.removals_since(before)),
  })
}

// The same, for the removal of a whole customer.
pub fn Feed.record_end_of(edit self, customer: Str, account: Account, at: Moment) {
  @add(Event {
    at,
    customer,
    cause: :removal,
    limits: account.limits,
    pauses: PackedIds([]),
    restores: PackedIds([]),
    removed: PackedIds(account.ids_that_are(active: false)),
  })
}

fn Feed.add(edit self, take event: Event) {
  if event.id_count() == 0 and event.cause is not :booking { return }
  @last_seq += 1
  @events.insert(@last_seq, event)
}

pub fn Feed.has_event_since(self, time: Moment) -> Bool {
  @events.read(@last_seq, latest => latest.at >= time) == true
}

pub fn Feed.drop_if_expired(edit self, seq: Int, now: Moment) {
  if @events.read(seq, event => event.expires_at() <= now) != true { return }
  @events.remove(seq)
  @last_dropped = max(@last_dropped, seq)
}

// The next events for a caller who has seen those up to `after`, each with its seq. Returns none if
// one that they haven't seen has expired.
pub fn Feed.page(self, after: Int?, now: Moment) -> List<(Int, Event)>? {
  last_expired = @last_expired(now)
  seen = after else last_expired
  if seen < last_expired { return none }

  var page = List<(Int, Event)>(), id_count = 0
  for row in @events.all().after(seen).limit(max_page_events) {
    id_count += row.read(event => event.id_count())

    // An empty page would tell the caller that they've caught up.
    if id_count > max_page_ids and not page.is_empty() { break }
    page.push((row.key(), row.value()))
  }

  page
}

// This counts the events that are still waiting to be dropped, as they may be after a long stop.
fn Feed.last_expired(self, now: Moment) -> Int {
  var seq = @last_dropped
  for row in @events.all().after(@last_dropped) {
    if row.read(event => now < event.expires_at()) { break }
    seq = row.key()
  }

  seq
}
