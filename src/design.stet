// One version of a device's design, and what differs between two of them.

import json { Json }

pub type Name = Text where not it.is_blank(), "can't be blank"

// Numbers are exact, so that a change of just 10% is never rounded to either side of a 10% limit.
pub type Number = Decimal(6)

// `names` is only for a part's `affects`.
pub type Value = number(Number) | text(Text) | names(Set<Name>)

pub Value is Json { tag = :untagged }

// A part's kind and links are compared as attributes with these names, so that editing them is a
// change like any other.
pub const built_in_attributes: List<Text> = ["kind", "affects"]

pub data Part {
  kind: Name,          // such as hardware, software or label
  affects: Set<Name>,  // the parts and functions that depend directly on this part
  attributes: Map<Name, Value> = Map(),
}
  where not attributes.has("kind") and not attributes.has("affects"),
    "can't have an attribute named kind or affects"

pub data Design { parts: Map<Name, Part> }

pub Design is Json

// Says which attribute of which part.
pub data Place { part: Name, attribute: Name }

// `before` is none for an attribute that was added, and `after` for one that was removed.
pub data Change { place: Place, before: Value?, after: Value? }

fn Part.value(self, attribute: Str) -> Value? {
  if attribute == "kind" { return :text(@kind) }
  if attribute == "affects" { return :names(@affects) }
  @attributes.get(attribute)
}

pub fn Design.value(self, place: Place) -> Value? {
  part = try @parts.get(place.part)
  part.value(place.attribute)
}

fn Part.add_places(self, name: Name, edit places: Set<Place>) {
  claim every place in old places { places.has(place) }
  claim every place: Place {
    if place.part == name and @value(place.attribute) is not none { places.has(place) }
  }

  places.add(Place { part: name, attribute: "kind" })
  places.add(Place { part: name, attribute: "affects" })
  for attribute, _ in @attributes {
    invariant every place: Place {
      if place.part == name and @value(place.attribute) is not none {
        places.has(place) or _rest.has(place.attribute)
      }
    }

    places.add(Place { part: name, attribute })
  }
}

fn Design.add_places(self, edit places: Set<Place>) {
  claim every place in old places { places.has(place) }
  claim every place: Place {
    if @value(place) is not none { places.has(place) }
  }

  for name, part in @parts { part.add_places(name, edit places) }
}

// Whether the list has one entry for each attribute that differs, with its two values, and no
// other.
pub spec fn lists_each_change_once(changes: [Change], before: Design, after: Design) -> Bool {
  (every place: Place {
    changes.count(change => change.place == place)
      == if before.value(place) == after.value(place) { 0 } else { 1 }
  })
    and every change in changes {
      change.before == before.value(change.place) and change.after == after.value(change.place)
    }
}

// Returns the attributes that differ, in order of part and then attribute.
pub fn changes(before: Design, after: Design) -> List<Change> {
  claim lists_each_change_once(result, before, after)

  var places = Set<Place>()
  before.add_places(edit places)
  after.add_places(edit places)

  var found = List<Change>()
  for place in places {
    change = Change { place, before: before.value(place), after: after.value(place) }
    if change.before != change.after { found.push(change) }
  }

  found.sort_by(change => (change.place.part[..], change.place.attribute[..]))
  found
}

// Nothing about a part is hidden from `Design.value`, which the code and the claims both use.
pub proof fn some_attribute_differs(before: Design, after: Design, part: Name) {
  require before.parts.get(part) != after.parts.get(part)
  claim any place: Place {
    place.part == part and before.value(place) != after.value(place)
  }

  kind = Place { part, attribute: "kind" }
  affects = Place { part, attribute: "affects" }
  if before.value(kind) != after.value(kind) or before.value(affects) != after.value(affects) {
    return
  }

  prove every attribute: Name {
    if before.parts[part].attributes.get(attribute) != after.parts[part].attributes.get(attribute) {
      before.value(Place { part, attribute }) != after.value(Place { part, attribute })
    }
  }
}
