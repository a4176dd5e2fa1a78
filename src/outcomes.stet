// What a change of subscription would do. Its preview, the change itself and a booking's reply all
// come from here.
import ./catalog { Subscription }
import ./ids { Id }
import ./state { Customer, State }
import ./views { ChangeView }

// The customer after the change, and what that pauses and restores. It saves nothing.
pub fn of_subscribing(
  state: State,
  id: Str,
  before: Customer,
  subscription: Subscription,
  favorites: List<Id>? = none,
) -> (Customer, ChangeView) {
  last_uses = state.last_uses_of(id)
  after = state.resubscribed(before, subscription, last_uses, favorites)
  shown = views.of_change(before.account, after.account, last_uses)
  (after, shown)
}
