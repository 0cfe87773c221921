// Says what it is for an unusual night to be alone. Only claims use this, and it shares none of the
// numbers of the code that it judges. Each function takes the nights in order, and a position.
import ./nights { Night }

pub spec fn is_alone(nights: [Night], at: Int) -> Bool {
  not has_neighbor(nights, at) and not is_fading(nights, at) and not is_inside(nights, at)
}

// A quiet night, or more than 30 days, parts it from every unusual night before it.
pub spec fn is_cut_off(nights: [Night], at: Int) -> Bool { not follows_within(nights, at, 30) }

// Another unusual night is within 10 days of it, with no quiet night between them.
pub spec fn has_neighbor(nights: [Night], at: Int) -> Bool {
  follows_within(nights, at, 10) or any later in at + 1..nights.size {
    are_joined(nights, at, later) and days(nights, at, later) <= 10
  }
}

spec fn is_fading(nights: [Night], at: Int) -> Bool {
  not is_cut_off(nights, at) and rise(nights, at) is some(amount) and amount <= 20
}

// The comet was bright both before and after it. If a quiet night lies on either side, it's only
// wavering if it's a slight rise, and there's no gap of over 30 days as well.
spec fn is_inside(nights: [Night], at: Int) -> Bool {
  is_slight = rises_slightly(nights, at)
  (is_slight or follows_bright_night(nights, at)) and any later in at + 1..nights.size {
    are_joined(nights, at, later) or (is_slight and are_near(nights, at, later))
  }
}

pub spec fn rises_slightly(nights: [Night], at: Int) -> Bool {
  rise(nights, at) is some(amount)
    and amount < 50
    and any earlier in 0..at { are_near(nights, earlier, at) }
}

pub spec fn follows_bright_night(nights: [Night], at: Int) -> Bool {
  any earlier in 0..at { are_joined(nights, earlier, at) }
}

pub spec fn follows_within(nights: [Night], at: Int, limit: Int) -> Bool {
  any earlier in 0..at {
    are_joined(nights, earlier, at) and days(nights, earlier, at) <= limit
  }
}

// How many hundredths higher above the curve it stands than the good night before it did.
pub spec fn rise(nights: [Night], at: Int) -> Int? {
  if not 0 <= at < nights.size { return none }
  nights[at].excess.units - (try nights[..at].last_where(night => night.is_good)).excess.units
}

pub spec fn are_joined(nights: [Night], earlier: Int, later: Int) -> Bool {
  are_unusual(nights, earlier, later)
    and every at in earlier + 1..later { not nights[at].is_quiet() }
}

pub spec fn are_near(nights: [Night], earlier: Int, later: Int) -> Bool {
  are_unusual(nights, earlier, later) and days(nights, earlier, later) <= 30
}

spec fn are_unusual(nights: [Night], earlier: Int, later: Int) -> Bool {
  0 <= earlier < later < nights.size and nights[earlier].is_unusual() and nights[later].is_unusual()
}

pub spec fn days(nights: [Night], earlier: Int, later: Int) -> Int {
  require 0 <= earlier < later < nights.size

  nights[later].date.day_number() - nights[earlier].date.day_number()
}
