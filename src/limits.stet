// The kinds of resource, and how many of each may be active.
import json { Json }

pub const max_count = 1_000_000_000

pub type Count = Int where 0 <= it <= max_count

// A limit of none, which is null in JSON, means "unlimited". A kind that's left out gets nothing.
pub data Limits { projects: Count? = 0, automations: Count? = 0, integrations: Count? = 0 }
pub Limits is Json { writes_null = true }
