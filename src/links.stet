// Follows parts to what they affect.
//
// The links of both designs count. Otherwise a change could be hidden by deleting its part's link,
// and a part that was removed would seem to affect nothing.

import graph
import ./design { Design, Name }

spec fn has_link(design: Design, from: Name, to: Name) -> Bool {
  design.parts.get(from) is some(part) and part.affects.has(to)
}

// Whether each name in the chain directly affects the next, in one design or the other.
spec fn is_chain(chain: [Name], before: Design, after: Design) -> Bool {
  every i in 1..chain.size {
    has_link(before, chain[i - 1], chain[i]) or has_link(after, chain[i - 1], chain[i])
  }
}

// Whether the part is the target, or affects it through any number of other parts.
pub spec fn leads_to(part: Name, target: Name, before: Design, after: Design) -> Bool {
  any chain: List<Name> {
    chain.size > 0
      and chain[0] == part
      and chain[chain.size - 1] == target
      and is_chain(chain, before, after)
  }
}

// For each part or function, the parts that directly affect it. Links are kept backward, since
// there are far fewer functions to search from than parts.
type Sources { by_target: Map<Name, List<Name>> = Map() }

spec fn Sources.has(self, from: Name, to: Name) -> Bool {
  @by_target.get(to) is some(sources) and sources.has(from)
}

fn Sources.add(edit self, source: Name, target: Name) {
  claim @has(source, target)
  claim every from: Name, to: Name {
    if (old self).has(from, to) { @has(from, to) }
  }

  @by_target.get_or_insert(target, []).push(source)
}

fn Sources.add_part(edit self, name: Name, targets: Set<Name>) {
  claim every target in targets { @has(name, target) }
  claim every from: Name, to: Name {
    if (old self).has(from, to) { @has(from, to) }
  }

  for target in targets { @add(name, target) }
}

fn Sources.add_design(edit self, design: Design) {
  claim every from: Name, to: Name {
    if has_link(design, from, to) { @has(from, to) }
  }

  claim every from: Name, to: Name {
    if (old self).has(from, to) { @has(from, to) }
  }

  for name, part in design.parts {
    invariant every from: Name, to: Name {
      if has_link(design, from, to) { _rest.has(from) or @has(from, to) }
    }

    @add_part(name, part.affects)
  }
}

fn Sources.of(self, target: Name) -> List<Name> { @by_target.get(target) else [] }

pub type Links {
  pub readonly before: read Design,
  pub readonly after: read Design,
  sources: Sources,
}
  claim every from: Name, to: Name {
    if has_link(@before, from, to) or has_link(@after, from, to) { @sources.has(from, to) }
  }

pub fn Links.new(before: Design, after: Design) -> Links {
  claim identical(result.before, before) and identical(result.after, after)

  var sources = Sources {}
  sources.add_design(before)
  sources.add_design(after)
  Links { before, after, sources }
}

// Returns the targets, and every part that affects one of them, directly or through other parts.
pub fn Links.upstream(self, targets: [Name]) -> Set<Name> {
  claim every part: Name, target: Name {
    if targets.has(target) and leads_to(part, target, @before, @after) { result.has(part) }
  }

  found = graph.reachable(targets, target => @sources.of(target))
  prove is_closed(found, @before, @after)
  prove every chain: List<Name> {
    if chain.size > 0 and is_chain(chain, @before, @after) and found.has(chain[chain.size - 1]) {
      found.has(chain[0])
    }
  } by {
    holds_whole_chain(found, chain, 0, @before, @after)
  }

  found
}

// Whether the set has every part that directly affects something in it.
spec fn is_closed(names: Set<Name>, before: Design, after: Design) -> Bool {
  every from: Name, to: Name {
    if names.has(to) and (has_link(before, from, to) or has_link(after, from, to)) {
      names.has(from)
    }
  }
}

proof fn holds_whole_chain(
  names: Set<Name>,
  chain: [Name],
  at: Int,
  before: Design,
  after: Design,
) {
  require is_closed(names, before, after), is_chain(chain, before, after)
  require 0 <= at < chain.size, names.has(chain[chain.size - 1])
  claim names.has(chain[at])
  decreases chain.size - at

  if at < chain.size - 1 { holds_whole_chain(names, chain, at + 1, before, after) }
}
