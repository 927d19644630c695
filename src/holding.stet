// The kitchen's holding rules, as its rules file gives them. No rule has a default, since the
// program can't know which food code the kitchen works under.
import json { Json }
import ./units { Celsius, Minutes }

pub data HeatingRule {
  reach_celsius: Celsius,
  within_minutes: Minutes,
  check_every_minutes: Minutes,
}

pub data HotRule { at_least_celsius: Celsius, max_minutes: Minutes, check_every_minutes: Minutes }

// Food has to be down to `first_celsius` in `first_minutes`, and cold in `within_minutes`.
pub data CoolingRule {
  first_celsius: Celsius,
  first_minutes: Minutes,
  within_minutes: Minutes,
  check_every_minutes: Minutes,
} where first_minutes <= within_minutes, "first_minutes can't be more than within_minutes"

pub data ColdRule { at_most_celsius: Celsius, check_every_minutes: Minutes }

pub data ServingRule { max_minutes: Minutes }

pub data HoldingRules {
  shelf_life_minutes: Minutes,     // From the opening of a batch, whatever is done to it.
  fresh_reading_minutes: Minutes,  // How recent a reading has to be for a step to rest on it.
  max_coolings: u8,                // How many times food may be cooled, and so reheated.
  cooking: HeatingRule,
  hot: HotRule,
  cooling: CoolingRule,
  cold: ColdRule,
  reheating: HeatingRule,
  serving: ServingRule,
}
  where cold.at_most_celsius <= cooling.first_celsius < hot.at_least_celsius,
    "cooling's first_celsius has to be from the cold temperature to below the hot one",
    hot.at_least_celsius <= cooking.reach_celsius
      and hot.at_least_celsius <= reheating.reach_celsius,
    "cooking and reheating have to reach the hot temperature at least"

pub HoldingRules is Json
