import ./samples

const rules = samples.example_rules()

fn at(minute: Int) -> Instant { instant.zero.plus(minute * 1m) }

fn Food.probed(self, minute: Int, temperature: Celsius) -> Food {
  @after_reading(temperature, rules, at(minute))
}

fn Food.moved(self, minute: Int, temperature: Celsius, to: Stage) -> Food {
  @probed(minute, temperature).after_move(to, rules, at(minute))
}

fn Food.ends(self) -> (Int, Limit) {
  deadline = @deadline(rules)
  (deadline.at.since(at(0)) / 1m, deadline.limit)
}

fn chilled() -> Food {
  Food(at(0)).moved(60, 80, :cooling).probed(150, 20).moved(300, 5, :cold)
}

test "each stage has its own limit" {
  expect Food(at(0)).ends() == (240, :cooking)
  hot = Food(at(0)).moved(60, 74, :hot)
  expect hot.ends() == (540, :hot_holding)
  expect hot.moved(100, 57, :serving).ends() == (340, :serving)
  expect hot.moved(100, 57, :cooling).ends() == (220, :first_cooling)
  expect chilled().ends() == (4_320, :shelf_life)
  expect chilled().moved(1_000, 4, :reheating).ends() == (1_120, :reheating)
  expect chilled().moved(4_300, 4, :serving).ends() == (4_320, :shelf_life)
}

test "cooling food is under the first limit whenever it's warm" {
  cooling = Food(at(0)).moved(60, 80, :cooling)
  expect cooling.probed(100, 21.1).ends() == (180, :first_cooling)
  expect cooling.probed(100, 21).ends() == (420, :cooling)
  expect cooling.probed(100, 21).probed(200, 25).ends() == (180, :first_cooling)
}

test "a move needs a fresh reading that's on target, and its clock starts at that reading" {
  raw = Food(at(0))
  expect raw.after_move(:hot, rules, at(0)) fails :needs_reading
  expect raw.moved(60, 73.9, :hot) fails :off_target(:at_least(74))
  expect raw.probed(50, 80).moved(60, 70, :hot) fails :off_target(:at_least(74))
  expect raw.probed(60, 74).after_move(:hot, rules, at(76)) fails :needs_reading
  expect raw.probed(60, 74).after_move(:serving, rules, at(75)).ends() == (300, :serving)
  expect raw.moved(60, 80, :cooling).moved(90, 5.1, :cold) fails :off_target(:at_most(5))
}

test "stages come in order, and food is cooled only as often as the rules allow" {
  expect Food(at(0)).moved(60, 80, :cold) fails :wrong_order(:cooking, :cold)
  expect chilled().moved(400, 4, :hot) fails :wrong_order(:cold, :hot)
  serving = chilled().moved(400, 4, :serving)
  expect serving.moved(410, 80, each(Stage.all)) fails :wrong_order(:serving, _)

  reheated = chilled().moved(400, 4, :reheating).moved(430, 74, :hot)
  expect reheated.moved(440, 70, :cooling) fails :cooled_too_often
}

test "held food that's found off its temperature has been serving since its last good reading" {
  hot = Food(at(0)).moved(60, 80, :hot)
  expect hot.probed(100, 57).stage == :hot
  expect hot.probed(100, 57).probed(200, 56.9).ends() == (340, :serving)
  expect hot.probed(500, 60).probed(510, 40).ends() == (540, :hot_holding)
  expect chilled().probed(400, 5.1).ends() == (540, :serving)
}
