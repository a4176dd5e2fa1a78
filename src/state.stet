// The stored data, and the rules that every change to it has to pass.
import error
import json { Json }
import server/saved_state { Tx }
import server/store
import ./account { Account }
import ./catalog { AddOn, PlanVersion, Purchase, Quantity, Version }
import ./ids { Id }
import ./limits { Limits, max_count }
import ./ranking { LastUses }

pub data Subscription is Json { plan: Id, version: Version, add_ons: Map<Id, Quantity> = Map() }
pub data Customer { joined_at: Moment, subscription: Subscription, account: Account }

pub type State {
  pub plans: store.Table<(Text, Int), PlanVersion> = store.Table(),  // by plan and version
  pub add_ons: store.Table<Text, AddOn> = store.Table(),
  pub customers: store.Table<Text, Customer> = store.Table(),
  // By customer and resource. These change often, so they're kept out of the customer's large row.
  pub last_uses: store.Table<(Text, Text), Moment> = store.Table(),
}

pub State is store.Tables

pub const database = saved_state.Database<State>.new()

pub fn State.customer(self, id: Str) -> Customer { error.found(@customers.get(id)) }

pub fn State.last_uses_of(self, customer: Str) -> LastUses {
  var times = Map<Text, Moment>()
  for row in @last_uses.all().under(customer) { times[row.key().1] = row.value() }
  times
}

pub fn State.limits_for(self, subscription: Subscription, joined_at: Moment) -> Limits {
  plan = @plans.get((subscription.plan, subscription.version))
    else fail error.new(422, "There's no such plan version.", code: "unknown_plan")

  purchases = subscription.add_ons.map((id, quantity) => {
    add_on =
      @add_ons.get(id) else fail error.new(422, "There's no such add-on.", code: "unknown_add_on")
    Purchase { add_on, quantity }
  })

  catalog.effective_limits(plan, joined_at, purchases) catch catalog.LimitTooLarge {} {
    fail error.new(422, "A limit would be over {max_count}.", code: "limit_too_large")
  }
}

pub State is saved_state.Stored {
  fn rules(before: State, after: State, edit tx: Tx) {
    State { plans, add_ons, customers, last_uses: _ } = after

    is_fixed = plans.all_old_rows(before.plans, _ => false)
      and add_ons.all_old_rows(before.add_ons, _ => false)
    kept_catalog = tx.keeps_rule("what's published never changes", is_fixed)

    // Nothing in the catalog is ever edited or removed, so an old plan is there to go back to.
    proved require kept_catalog

    // An Account keeps within its own limits, so those have to be the right ones.
    limits_match = customers.all_changes(before.customers, (_, _, changed) => {
      customer = changed else return true
      due = after.limits_for(customer.subscription, customer.joined_at) catch _ { return false }
      customer.account.limits == due
    })

    tx.guard_rule("a customer's limits are those of their subscription", limits_match)
  }
}
