// What the clerk writes down about a village.
import json { Json }
import ./geometry { Point, Tolerance }
import ./grants { Urgency }
import ./sections { Standard }
import ./survey { Plot }
import ./terrain { Zone }
import ./units { Amount, Percent }
import ./vouchers { Voucher }

pub data Village is Json {
  standards: List<Standard>,
  owners: List<Owner>,
  plots: List<Plot>,
  terrain: List<Zone> = [],
  fences: List<Fence> = [],
  assignments: List<Assignment> = [],
  rules: Rules = Rules {},
}

pub type Name = Text where not it.is_blank(), "can't be blank"

pub data Owner {
  name: Name,
  requires: Text,                         // the standard that the use of their land calls for
  household: Name? = none,                // their own name, if it's left out
  wants: Text? = none,                    // a better standard, on all of their boundaries
  wants_beside: Map<Text, Text> = Map(),  // a standard for each neighbor named, in place of `wants`
}

pub data Fence {
  line: List<Point>,
  standard: Text,
  damage_percent: Percent = 0,
  urgency: Urgency = :routine,
  paid_by: Text? = none,  // the owner who paid for it alone, if one did
}

// A length that's already one owner's to keep, as by a deed or an earlier settlement.
pub data Assignment is Json {
  owner: Text,
  line: List<Point>,
  at_own_cost: Bool = false,  // whether they bear its required cost too, whatever's been agreed
}

pub data Rules {
  shared_standard: SharedStandard = :higher,
  agreements: List<Agreement> = [],
  credit_earlier_work: Bool = true,
  grant: Grant = Grant { total: 0, household_cap: 0 },
  tolerance: Tolerance = 0.05,
}

// Which of their two standards neighbors share the cost of. If it's the lower, the one who requires
// more pays the difference, as an upgrade.
pub type SharedStandard = higher | lower

// An owner bears this much of their boundaries with a neighbor, in place of half.
pub data Agreement { owner: Text, neighbor: Text, percent: Percent }

pub data Grant {
  total: Amount,
  household_cap: Amount,
  voucher: Voucher? = none,  // the value of one, if the grant is paid in vouchers
}
