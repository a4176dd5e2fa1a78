// What product staff offer.
import json { Json }
import ./limits { Limits }

// Limits that a customer keeps on a plan version, if they joined before a certain time.
pub data KeptLimits { joined_before: Moment, limits: Limits }

pub data PlanVersion is Json { limits: Limits, kept_limits: List<KeptLimits> = [] }
