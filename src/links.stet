// Follows parts to what they affect.
//
// The links of both designs count. Otherwise a change could be hidden by deleting its part's link,
// and a part that was removed would seem to affect nothing.

part proofs/links

import graph
import ./design { Design, Name }

spec fn has_link(design: Design, from: Name, to: Name) -> Bool {
  design.parts.get(from) is some(part) and part.affects.has(to)
}

spec fn is_linked(from: Name, to: Name, before: Design, after: Design) -> Bool {
  has_link(before, from, to) or has_link(after, from, to)
}

// Unlike a list in the code, a chain has no size limit, so a proof can always make one longer.
spec data Chain { names: List<Name> }

// Whether the chain goes from the part to the target, and each of its names directly affects the
// next, in one design or the other.
spec fn Chain.joins(self, part: Name, target: Name, before: Design, after: Design) -> Bool {
  @names.size > 0
    and @names[0] == part
    and @names[@names.size - 1] == target
    and every i in 1..@names.size { is_linked(@names[i - 1], @names[i], before, after) }
}

// Whether the part is the target, or affects it through any number of other parts.
pub spec fn leads_to(part: Name, target: Name, before: Design, after: Design) -> Bool {
  opaque
  any chain: Chain { chain.joins(part, target, before, after) }
}

// For each part or function, the parts that directly affect it. Links are kept backward, since
// there are far fewer functions to search from than parts.
type Sources { by_target: Map<Name, List<Name>> = Map() }

spec fn Sources.has(self, from: Name, to: Name) -> Bool {
  @by_target.get(to) is some(sources) and sources.has(from)
}

fn Sources.add(edit self, source: Name, target: Name) {
  claim every from: Name, to: Name {
    @has(from, to) == ((old self).has(from, to) or (from == source and to == target))
  }

  @by_target.get_or_insert(target, []).push(source)
}

fn Sources.add_part(edit self, name: Name, targets: Set<Name>) {
  claim every from: Name, to: Name {
    @has(from, to) == ((old self).has(from, to) or (from == name and targets.has(to)))
  }

  for target in targets {
    invariant every from: Name, to: Name {
      @has(from, to)
        == ((old self).has(from, to) or (from == name and targets.has(to) and not _rest.has(to)))
    }

    @add(name, target)
  }
}

fn Sources.add_design(edit self, design: Design) {
  claim every from: Name, to: Name {
    @has(from, to) == ((old self).has(from, to) or has_link(design, from, to))
  }

  for name, part in design.parts {
    invariant every from: Name, to: Name {
      @has(from, to)
        == ((old self).has(from, to) or (has_link(design, from, to) and not _rest.has(from)))
    }

    @add_part(name, part.affects)
  }
}

fn Sources.of(self, target: Name) -> List<Name> { @by_target.get(target) else [] }

pub type Links {
  pub readonly before: read Design,
  pub readonly after: read Design,
  sources: Sources,
}
  claim every from: Name, to: Name {
    @sources.has(from, to) == is_linked(from, to, @before, @after)
  }

pub fn Links.new(before: Design, after: Design) -> Links {
  claim identical(result.before, before) and identical(result.after, after)

  var sources = Sources {}
  sources.add_design(before)
  sources.add_design(after)
  Links { before, after, sources }
}

// Returns the targets, and every part that affects one of them, directly or through other parts.
pub fn Links.upstream(self, targets: [Name]) -> Set<Name> {
  claim every part: Name, target: Name {
    if targets.has(target) and leads_to(part, target, @before, @after) { result.has(part) }
  }

  claim every part in result {
    any target in targets { leads_to(part, target, @before, @after) }
  }

  found = graph.reachable(targets, target => @sources.of(target))
  prove is_closed(found, @before, @after)
  prove every chain: Chain, part: Name, target: Name {
    if chain.joins(part, target, @before, @after) and found.has(target) { found.has(part) }
  } by {
    holds_whole_chain(found, chain, 0, part, target, @before, @after)
  }

  prove is_in_link_order(found.keys(), targets, @before, @after)
  prove every at, part in found.keys() {
    any target in targets { leads_to(part, target, @before, @after) }
  } by {
    leads_to_a_target(found.keys(), at, targets, @before, @after)
  }

  found
}
