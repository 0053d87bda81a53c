// The library example from README.md.

import json
import ./dossier { Dossier }
import ./helpers { sample }
import ./records { Records }

fn markets_to_hold(records_json: Str, version: Str) -> List<Text> {
  dossier = Dossier(json.decode_strict<Records>(records_json))
  dossier.assess(version).filter_map(assessment => match assessment.review.decision {
    :settled(:seek_approval) | :specialist(_) => assessment.market
    :settled(_) => none
  })
}

expect markets_to_hold(sample, "C") == ["US", "Japan"]
