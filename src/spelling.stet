// Finds numbers that are equal, but are written as if they differed.
//
// A software version of 2.10 isn't 2.1, and a wall of 2.10 mm is. The records don't say which is
// meant, and a Number doesn't remember how it was written, so this looks at the JSON again.

import json { Json, RawJson }
import ./design { Name, Number, Place, Value }
import ./records { Mistake }

data WrittenRecords { designs: Map<Name, WrittenDesign> }
data WrittenDesign { parts: Map<Name, WrittenPart> }
data WrittenPart { attributes: Map<Name, RawJson> = Map() }

WrittenRecords is Json

// How one version writes a number.
data Spelling { version: Str, text: Str }

// Returns none for a whole number, or for any other kind of value.
fn fraction(written: Str) -> Number? {
  some(:number(number)) = json.try_decode<Value>(written) else return none
  if number.round(0, :down) == number { none } else { number }
}

// An exponent moves the point, so 21e-1 has one decimal place, as 2.1 does.
fn decimal_places(number: Str) -> Int {
  lowered = number.lower_ascii()
  (digits, exponent) = lowered.cut('e')
  shift = (exponent else "0").to_int() else panic("a fraction's exponent is in range")
  (digits.cut('.').1 else "").size - shift
}

fn written_unalike(place: Place, first: Spelling, later: Spelling) -> Mistake {
  named = "{json.quote(place.attribute)} of {json.quote(place.part)}"
  both =
    "{first.text} in {json.quote(first.version)} and {later.text} in {json.quote(later.version)}"
  Mistake {
    path: "designs.{later.version}.parts.{place.part}",
    message: "{named} is {both}: write them alike, or in quotes",
  }
}

// Compares each fraction with the first version to give the same part's attribute that value.
pub fn mistakes(records_json: [u8]) -> List<Mistake> {
  written = json.decode<WrittenRecords>(records_json)
  var firsts = Map<(Place, Number), Spelling>(), found = List<Mistake>()
  for version, each_design in written.designs {
    for name, part in each_design.parts {
      for attribute, value in part.attributes {
        number = fraction(value.text()) else continue
        place = Place { part: name, attribute }
        spelling = Spelling { version, text: value.text() }
        first = firsts.get_or_insert((place, number), spelling)
        if decimal_places(first.text) != decimal_places(spelling.text) {
          found.push(written_unalike(place, first, spelling))
        }
      }
    }
  }

  found
}

expect ["2.1", "2.10", "21e-1", "0.210E+1", "5e-03"].map(decimal_places) == [1, 2, 1, 2, 3]
