// The kinds of resource, and how many of each may be active.
import json { Json }

pub const max_count = 1_000_000_000

pub type Count = Int where 0 <= it <= max_count

// A limit of none, which is null in JSON, means "unlimited". A kind that's left out gets nothing.
pub data Limits { projects: Count? = 0, automations: Count? = 0, integrations: Count? = 0 }
pub Limits is Json { writes_null = true }

pub type Kind = project | automation | integration

pub fn Limits.on(self, kind: Kind) -> Count? {
  // The other claims read limits through this, so they couldn't notice two kinds being swapped.
  claim result == [@projects, @automations, @integrations][Int(kind)]

  match kind {
    :project => @projects
    :automation => @automations
    :integration => @integrations
  }
}

pub fn Limits.has_room(self, kind: Kind, active_count: Int) -> Bool {
  claim result == if @on(kind) is some(limit) { active_count + 1 <= limit } else { true }

  active_count < (@on(kind) else return true)
}

// A change is a downgrade if it lowers any limit, even if it raises another.
pub fn is_downgrade(from: Limits, to: Limits) -> Bool {
  claim result
    == (is_lower(to.projects, from.projects)
      or is_lower(to.automations, from.automations)
      or is_lower(to.integrations, from.integrations))

  Kind.all.any(kind => to.on(kind) is some(limit) and from.has_room(kind, limit))
}

spec fn is_lower(limit: Count?, other: Count?) -> Bool {
  limit is some(count) and if other is some(other_count) { count < other_count } else { true }
}

expect is_downgrade(Limits { projects: 2 }, Limits { projects: 1, automations: 9 })
expect is_downgrade(Limits { projects: none }, Limits { projects: max_count })
expect not is_downgrade(Limits { projects: 2 }, Limits { projects: 2, automations: none })
