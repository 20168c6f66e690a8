// Earlier names for three of the terms in fairness.stet, which callers' claims may still use.

part of halves

pub spec fn is_fair(line: Line, left: [Member], right: [Member]) -> Bool {
  are_halved(line, left, right)
}

pub spec fn follows_rule(line: Line, kind: Kind, left: [Member], right: [Member]) -> Bool {
  are_halved_by_rule(line, kind, left, right)
}

pub spec fn are_assigned(line: Line, left: [Member], right: [Member]) -> Bool {
  are_on_own_sides_in_order(line, left, right)
}
