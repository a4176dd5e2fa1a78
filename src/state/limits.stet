// Looks a subscription up in the catalog, to find the limits that it gives.
part of state

pub fn State.limits_for(self, subscription: Subscription, joined_at: Moment) -> Limits {
  claim if succeeds { @gives(subscription, joined_at, result) }

  plan = @plans.get((subscription.plan, subscription.version))
    else fail error.new(422, "There's no such plan version.", code: "unknown_plan")

  purchases = subscription.add_ons.map((id, quantity) => {
    add_on =
      @add_ons.get(id) else fail error.new(422, "There's no such add-on.", code: "unknown_add_on")
    Purchase { add_on, quantity }
  })

  catalog.effective_limits(plan, joined_at, purchases) catch catalog.LimitTooLarge {} {
    fail error.new(422, "A limit would be over {max_count}.", code: "limit_too_large")
  }
}

// The catalog has all that the subscription names, and these are the limits that it's due.
spec fn State.gives(self, subscription: Subscription, joined_at: Moment, limits: Limits) -> Bool {
  purchases = subscription.add_ons.entry_list().map(entry => Purchase {
    add_on: @add_ons.row(entry.key) else AddOn { adds: Limits {} },
    quantity: entry.value,
  })

  @plans.row((subscription.plan, subscription.version)) is some(plan)
    and every id, _ in subscription.add_ons { @add_ons.row(id) is not none }
    and catalog.are_due(limits, plan, joined_at, purchases)
}
