// What the tests share.
import json
import ./holding { HoldingRules }

pub const rules_file: [u8] = embed "../rules.example.json"

pub fn example_rules() -> HoldingRules {
  json.try_decode<HoldingRules>(rules_file.utf8_lossy()) else panic("the example rules are valid")
}
