import json
import ./decision { Decision }
import ./helpers { sample }

fn sample_records() -> Records { json.decode_strict<Records>(sample) }

fn decisions(supplied: Records, version: Str) -> List<(Name, Decision)> {
  Dossier(supplied)
    .assess(version)
    .map(assessment => (assessment.market, assessment.review.decision))
}

test "each market is compared with its own approved version" {
  expect decisions(sample_records(), "B")
    == [("US", :settled(:document)), ("EU", :settled(:nothing)), ("Japan", :settled(:nothing))]
  expect decisions(sample_records(), "C") == [
    ("US", :settled(:seek_approval)),
    ("EU", :settled(:notify)),
    ("Japan", :specialist(:notify)),
  ]
}

test "going back to an older version is a change, where a newer one is approved" {
  expect decisions(sample_records(), "A")
    == [("US", :settled(:nothing)), ("EU", :settled(:document)), ("Japan", :settled(:notify))]
}

test "an approval moves only that market's starting point" {
  var supplied = sample_records()
  supplied.markets["US"].approved = "C"
  expect decisions(supplied, "C")
    == [("US", :settled(:nothing)), ("EU", :settled(:notify)), ("Japan", :specialist(:notify))]
}

test "each market hears of the stale tests that it relies on" {
  names = Dossier(sample_records()).assess("C").map(assessment => {
    assessment.stale_tests.map(stale => stale.completed.name).join(", ")
  })

  expect names == ["Accuracy study", "Accuracy study, Drop test", "Accuracy study"]
}

test "an unknown version is refused" {
  expect Dossier(sample_records()).assess("Z") fails UnknownVersion { version: "Z" }
}

test "records with mistakes make no dossier, and all the mistakes are given" {
  var supplied = sample_records()
  supplied.designs.swap_remove("B")
  expect Dossier(supplied) fails BadRecords { mistakes: [_, _, _] }
}
