// What callers are shown of a customer.
import json { Json }
import ./limits { Limits }
import ./selection { count_active }
import ./state { Customer, Subscription }

pub data Usage { projects: Int, automations: Int, integrations: Int }

pub data CustomerView is Json {
  id: Text,
  joined_at: Moment,
  subscription: Subscription,
  limits: Limits,
  usage: Usage,
  favorites: List<Text>,
}

pub fn of_customer(id: Str, customer: Customer) -> CustomerView {
  owned = customer.account.owned
  active = customer.account.active
  CustomerView {
    id,
    joined_at: customer.joined_at,
    subscription: customer.subscription,
    limits: customer.account.limits,
    usage: Usage {
      projects: count_active(owned.nodes, active, :project),
      automations: count_active(owned.nodes, active, :automation),
      integrations: count_active(owned.nodes, active, :integration),
    },
    favorites: owned.ids_at(owned.favorites),
  }
}
