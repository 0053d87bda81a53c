// Why the search in `Links.upstream` misses no part, and finds none needlessly.

part of links

// Whether the set has every part that directly affects something in it.
spec fn is_closed(names: Set<Name>, before: Design, after: Design) -> Bool {
  every from: Name, to: Name {
    if names.has(to) and is_linked(from, to, before, after) { names.has(from) }
  }
}

proof fn holds_whole_chain(
  names: Set<Name>,
  chain: Chain,
  at: Int,
  part: Name,
  target: Name,
  before: Design,
  after: Design,
) {
  require is_closed(names, before, after), chain.joins(part, target, before, after)
  require 0 <= at < chain.names.size, names.has(target)
  claim names.has(chain.names[at])
  decreases chain.names.size - at

  if at < chain.names.size - 1 {
    holds_whole_chain(names, chain, at + 1, part, target, before, after)
  }
}

// Whether each name is a target, or directly affects an earlier name.
spec fn is_in_link_order(names: [Name], targets: [Name], before: Design, after: Design) -> Bool {
  every at, name in names {
    targets.has(name) or any earlier in 0..at { is_linked(name, names[earlier], before, after) }
  }
}

proof fn leads_to_a_target(names: [Name], at: Int, targets: [Name], before: Design, after: Design) {
  require is_in_link_order(names, targets, before, after), 0 <= at < names.size
  claim any target in targets { leads_to(names[at], target, before, after) }
  decreases at

  name = names[at]
  if targets.has(name) {
    leads_by(Chain { names: [name] }, name, name, before, after)
    return
  }

  prove every earlier in 0..at {
    if is_linked(name, names[earlier], before, after) {
      any target in targets { leads_to(name, target, before, after) }
    }
  } by {
    leads_to_a_target(names, earlier, targets, before, after)
    prove every target in targets {
      if leads_to(names[earlier], target, before, after) { leads_to(name, target, before, after) }
    } by {
      leads_through(name, names[earlier], target, before, after)
    }
  }
}

proof fn leads_through(part: Name, next: Name, target: Name, before: Design, after: Design) {
  require is_linked(part, next, before, after), leads_to(next, target, before, after)
  claim leads_to(part, target, before, after)

  prove every chain: Chain {
    if chain.joins(next, target, before, after) { leads_to(part, target, before, after) }
  } by {
    leads_by(Chain { names: [part] + chain.names }, part, target, before, after)
  }
}

// Pooling the links of two designs loses no chain that one of them has.
pub proof fn own_chain_counts(part: Name, target: Name, before: Design, after: Design) {
  require leads_to(part, target, before, before) or leads_to(part, target, after, after)
  claim leads_to(part, target, before, after)
}

// Shows the prover which chain to use.
proof fn leads_by(chain: Chain, part: Name, target: Name, before: Design, after: Design) {
  require chain.joins(part, target, before, after)
  claim leads_to(part, target, before, after)
}
