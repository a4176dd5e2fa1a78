// The record of what was paused and restored, for all customers, in the order that it happened.
import json { Json }
import server/store
import ./account { Account }
import ./limits { Limits }

const page_size = 100

pub type Cause = subscription | favorites | registration | removal

// Callers are shown all of an event.
pub data Event is Json {
  at: Moment,
  customer: Text,
  cause: Cause,
  limits: Limits,
  pauses: List<Text>,
  restores: List<Text>,
}

pub type Feed {
  pub readonly events: store.Table<Int, Event> = store.Table(),  // by seq
  pub readonly last_seq: Int = 0,
}

pub Feed is store.Tables

pub fn Feed.new() -> Feed { Feed {} }

// Adds the event for a change to an account, if the change calls for one.
pub fn Feed.record(
  edit self,
  customer: Str,
  cause: Cause,
  before: Account,
  after: Account,
  at: Moment,
) {
  pauses = after.pauses_since(before)
  restores = after.restores_since(before)
  if pauses.is_empty() and restores.is_empty() { return }

  @last_seq += 1
  @events.insert(@last_seq, Event { at, customer, cause, limits: after.limits, pauses, restores })
}

// The next events for a caller who has seen those up to `after`, each with its seq.
pub fn Feed.page(self, after: Int?) -> List<(Int, Event)> {
  @events.all().after(after else 0).limit(page_size).to_list()
}
