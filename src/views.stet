// What callers are shown of a customer.
import json { Json }
import ./account { Account }
import ./catalog { Subscription }
import ./limits { Kind, Limits }
import ./ranking { LastUses }
import ./selection { count_active }
import ./state { Booking, Customer }

pub data Usage { projects: Int, automations: Int, integrations: Int }

pub data CustomerView is Json {
  id: Text,
  joined_at: Moment,
  subscription: Subscription,
  limits: Limits,
  usage: Usage,
  favorites: List<Text>,
  booking: Booking?,
}

pub fn of_customer(id: Str, customer: Customer) -> CustomerView {
  owned = customer.account.owned
  active = customer.account.active
  CustomerView {
    id,
    joined_at: customer.joined_at,
    subscription: customer.subscription,
    limits: customer.account.limits,
    usage: Usage {
      projects: count_active(owned.nodes, active, :project),
      automations: count_active(owned.nodes, active, :automation),
      integrations: count_active(owned.nodes, active, :integration),
    },
    favorites: owned.ids_at(owned.favorites),
    booking: customer.booking,
  }
}

pub type Status = active | paused

// At least one of these applies to every paused resource.
pub data PauseReason { at_limit: Bool, waits_for: List<Text> }

pub data ResourceView is Json {
  id: Text,
  kind: Kind,
  depends_on: List<Text>,
  last_used_at: Moment?,
  is_favorite: Bool,
  status: Status,
  reason: PauseReason?,
}

// The resources at the positions that `is_wanted`, in the order that they were registered.
pub fn of_resources(
  account: Account,
  last_uses: LastUses,
  is_wanted: fn(Size) -> Bool,
) -> List<ResourceView> {
  owned = account.owned
  active = account.active
  favorites = Set.of(owned.favorites)
  full_kinds = Kind.all.filter(
    kind => not account.limits.has_room(kind, count_active(owned.nodes, active, kind))
  )

  var shown = List<ResourceView>()
  for at, node in owned.nodes {
    if not is_wanted(at) { continue }
    reason = PauseReason {
      at_limit: full_kinds.has(node.kind),
      waits_for: owned.ids_at(node.needs.filter(need => need != at and not active[need])),
    }

    shown.push(ResourceView {
      id: owned.ids[at],
      kind: node.kind,
      depends_on: owned.ids_at(node.needs),
      last_used_at: last_uses.get(owned.ids[at]),
      is_favorite: favorites.has(at),
      status: if active[at] { :active } else { :paused },
      reason: if active[at] { none } else { some(reason) },
    })
  }

  shown
}

// What a change does. `pauses` includes any new resource that starts out paused.
pub data ChangeView is Json {
  limits: Limits,
  pauses: List<ResourceView>,
  restores: List<ResourceView>,
  cancels_booking: Bool? = none,  // true, or left out
}

pub fn of_change(before: Account, after: Account, last_uses: LastUses) -> ChangeView {
  pauses = Set.of(after.pauses_since(before))
  restores = Set.of(after.restores_since(before))
  ChangeView {
    limits: after.limits,
    pauses: of_resources(after, last_uses, at => pauses.has(after.owned.ids[at])),
    restores: of_resources(after, last_uses, at => restores.has(after.owned.ids[at])),
  }
}
