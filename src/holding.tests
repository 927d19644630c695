import ./samples

test "rules that are incomplete, out of range or at odds with each other are refused" {
  example = samples.rules_file.utf8_lossy()
  expect json.decode_strict<HoldingRules>(example) succeeds

  (right, wrong) = each(
    (`"max_coolings": 1,`, ""),
    (`"shelf_life_minutes": 4320`, `"shelf_life_minutes": 0`),
    (`"reach_celsius": 74`, `"reach_celsius": 165`),
    (`"reach_celsius": 74, "within_minutes": 240`, `"reach_celsius": 56.9, "within_minutes": 240`),
    (`"reach_celsius": 74, "within_minutes": 120`, `"reach_celsius": 56.9, "within_minutes": 120`),
    (`"first_celsius": 21`, `"first_celsius": 57`),
    (`"at_most_celsius": 5`, `"at_most_celsius": 21.1`),
    (`"first_minutes": 120`, `"first_minutes": 361`),
  )
  expect json.decode_strict<HoldingRules>(example.replace(right, wrong)) fails json.Error { .. }
}
