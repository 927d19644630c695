import ./samples { outline, stew_and_rice, Terminal }

test "the board says what to discard, check and serve first" {
  var cook = Terminal()
  expect cook.send("BOARD") == "OK 0 batches on hand, 0 portions"
  cook.run(["OPEN 10 forgotten rice", "OPEN 20 soup", "TEMP 2 80", "STAGE 2 hot"])
  cook.run(["OPEN 30 dal", "TEMP 3 80", "STAGE 3 hot"])
  cook.wait(4h)
  cook.run(["TEMP 3 62", "OPEN 40 stew", "TEMP 4 80", "STAGE 4 hot"])
  cook.run(["OPEN 50 beans", "TEMP 5 80", "STAGE 5 serving"])
  cook.wait(10m)
  cook.run(["TEMP 4 75", "SPLIT 5 25 25", "RELEASE 6 north"])
  cook.run(["OPEN 60 pasta", "OPEN 70 oats", "TEMP 9 95"])
  expect cook.send("BOARD").lines() == [
    "DISCARD, and then type DUMPED",
    "  #1 forgotten rice, 10 portions: marked for DISCARD, as its cooking time ran out",
    "CHECK the temperature",
    "  #2 soup, 20 portions: hot, 80C, 3h50m left (hot holding time)",
    "MOVE to the next stage",
    "  #9 oats, 70 portions: cooking, 95C, 4h00m left (cooking time)",
    "SERVE, from the top down",
    "  #3 dal, 30 portions: hot, 62C, 3h50m left (hot holding time)",
    "  #7 beans, 25 portions: serving, 80C, 3h50m left (serving time)",
    "  #4 stew, 40 portions: hot, 75C, 7h50m left (hot holding time)",
    "WAIT, not ready yet",
    "  #8 pasta, 60 portions: cooking, 4h00m left (cooking time)",
    "OK 7 batches on hand, 255 portions",
  ]
}

test "cooling food is checked at its interval, and again just before its limit" {
  var cook = Terminal()
  cook.run(["OPEN 10 rice", "TEMP 1 80", "STAGE 1 cooling"])
  cook.wait(29m)
  expect cook.send("BOARD").starts_with("WAIT")
  cook.wait(1m)
  expect cook.send("BOARD").starts_with("CHECK")
  cook.wait(70m)
  cook.run(["TEMP 1 23"])
  expect cook.send("BOARD").starts_with("WAIT")
  cook.wait(5m)
  expect cook.send("BOARD").starts_with("CHECK")
  cook.run(["TEMP 1 5"])
  expect cook.send("BOARD").starts_with("MOVE")
  cook.wait(16m)
  expect cook.send("BOARD").starts_with("CHECK")
}

// A start marks such food, unless an earlier build saved its readings.
test "held food that doesn't meet tightened rules is to be checked, and not served" {
  var cook = Terminal()
  cook.run(["OPEN 10 rice", "TEMP 1 80", "STAGE 1 hot", "TEMP 1 58"])
  expect cook.send("BOARD").starts_with("SERVE")
  rules = samples.example_rules()
  hot = holding.HotRule { ..rules.hot, at_least_celsius: 63 }
  tightened = HoldingRules { ..rules, hot }
  expect advise(cook.kitchen.batch(units.BatchId(1)), tightened, cook.kitchen.now) == :check
  cook.kitchen.adopt(tightened, cook.start, cook.wall)
  expect cook.send("BOARD").starts_with("DISCARD")
}

test "the board begins with the shelters to call" {
  var cook = Terminal()
  cook.run(stew_and_rice + ["RECALL 1 glass in the pot"])
  why = `as a cook recalled #1 and said "glass in the pot"`
  expect cook.send("BOARD").lines() == [
    "CALL the shelter, and then type CALLED",
    "  #3 bean stew, 30 portions: RECALLED from north school, {why}",
    "  #10 stew and rice, 25 portions: RECALLED from North school, {why}",
    "  #2 bean stew, 30 portions: RECALLED from South hall, {why}",
    "DISCARD, and then type DUMPED",
    "  #4 bean stew, 30 portions: marked for DISCARD, {why}",
    "  #11 stew and rice, 25 portions: marked for DISCARD, {why}",
    "SERVE, from the top down",
    "  #8 rice, 30 portions: serving, 90C, 4h00m left (serving time)",
    "OK 3 batches on hand, 85 portions, 3 to call",
  ]

  cook.run(["CALLED 2 told", "CALLED 3 told", "CALLED 10 told"])
  expect outline(cook.send("BOARD")) == "DISCARD #4 #11 SERVE #8 OK 3 batches on hand, 85 portions"
}

test "one shelter's calls come together, whichever recall made them and whenever" {
  var cook = Terminal()
  cook.run(["OPEN 7 rice", "TEMP 1 90", "STAGE 1 serving", "SPLIT 1{" 1".repeat(7)}"])
  for at, shelter in ["north 2", "École", "NORTH", "école", "Zoo", "north", "east"] {
    cook.run(["RELEASE {at + 2} {shelter}"])
  }

  cook.run(["RECALL 7 glass", "RECALL 1 glass"])
  cook.wait(24h * 3_650)
  expect outline(cook.send("BOARD"))
    == "CALL #8 #4 #7 #2 #6 #3 #5 OK 0 batches on hand, 0 portions, 7 to call"
}
