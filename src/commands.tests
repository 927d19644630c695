import ./samples { outline, stew_and_rice, Terminal, three_carriers }

// The last entries of a batch's history, without their times.
fn last_entries(edit cook: Terminal, id: Int, count: Size) -> List<Text> {
  reply = cook.send("HISTORY {id}")
  reply.lines().filter(line => line.contains("UTC")).last_items(count).map(line => "{line[23..]}")
}

// The last entry of a batch's history, without its time.
fn last_entry(edit cook: Terminal, id: Int) -> Text { last_entries(edit cook, id, 1)[0] }

// ## Cooking and releasing

test "a pot is followed from cooking to serving" {
  var cook = Terminal()
  expect cook.send("OPEN 120 bean stew")
    == "OK #1 bean stew, 120 portions: cooking, 4h00m left (cooking time)"
  cook.wait(50m)
  expect cook.send("TEMP 1 78.5")
    == "OK #1 bean stew, 120 portions: cooking, 78.5C, 3h10m left (cooking time)"
  expect cook.send("STAGE #1 hot")
    == "OK #1 bean stew, 120 portions: hot, 78.5C, 8h00m left (hot holding time)"
  cook.wait(1h)
  expect cook.send("STAGE 1 serving") == "ERR check: take its temperature first"
  cook.run(["TEMP 1 64C", "stage 1 SERVING"])
  cook.wait(10m)
  expect cook.send("SHOW 1")
    == "OK #1 bean stew, 120 portions: serving, 64C, 3h50m left (serving time)"
}

test "a cook is warned when held food has lost its temperature" {
  var cook = Terminal()
  cook.run(["OPEN 9 rice", "TEMP 1 90", "STAGE 1 hot"])
  cook.wait(90m)
  expect cook.send("TEMP 1 50").lines() == [
    "  WARNING: it wasn't kept hot, so it counts as serving since its last good reading",
    "OK #1 rice, 9 portions: serving, 50C, 2h30m left (serving time)",
  ]
}

test "a refused line is told why" {
  var cook = Terminal()
  cook.run(["OPEN 9 rice", "TEMP 1 60"])
  for (line, reply) in [
    ("BOIL 1", "unknown: that isn't a command. Type HELP"),
    ("OPEN 9", "usage: OPEN portions dish"),
    ("TEMP 1 60 70", "usage: TEMP batch celsius"),
    ("OPEN 0 rice", "value: a batch has from 1 to 1000000 portions"),
    ("OPEN 1000001 rice", "value: a batch has from 1 to 1000000 portions"),
    ("OPEN 9 \u{1b}[2J", "value: a name or a reason is up to 120 bytes of plain text"),
    ("SHOW rice", "value: a batch is named by its number"),
    ("SHOW 99999999999999999999", "value: a batch is named by its number"),
    ("SHOW 2", "missing: there is no batch #2"),
    ("TEMP 1 165", "value: a temperature is from -40 to 110 Celsius, to one decimal place"),
    ("TEMP 1 73.96", "value: a temperature is from -40 to 110 Celsius, to one decimal place"),
    ("TEMP 1 8e1", "value: a temperature is from -40 to 110 Celsius, to one decimal place"),
    ("TEMP 1 80F", "value: a temperature is from -40 to 110 Celsius, to one decimal place"),
    ("STAGE 1 warm", "value: the stages are cooking, hot, cooling, cold, reheating, serving"),
    ("STAGE 1 cold", "order: cooking food can't move to cold, only to hot or cooling or serving"),
    ("STAGE 1 hot", "temperature: it has to be 74C or above first"),
  ] {
    expect cook.send(line) == "ERR {reply}"
  }
}

test "a batch is released once, from serving, and its clock goes on running" {
  var cook = Terminal()
  cook.run(["OPEN 9 rice", "TEMP 1 90"])
  expect cook.send("RELEASE 1 North school")
    == "ERR order: move it to serving before you release it"
  cook.run(["STAGE 1 serving"])
  cook.wait(30m)
  expect cook.send("RELEASE 1 North school")
    == "OK #1 rice, 9 portions: released to North school, 3h30m left (serving time)"
  expect cook.send("RELEASE 1 South hall") == "ERR gone: it was released to North school"
  cook.wait(4h)
  expect cook.send("SHOW 1").ends_with("released to North school, and its serving time has run out")
}

test "a batch that's marked or out of time isn't released" {
  var cook = Terminal()
  for id in 1..=2 {
    cook.run(["OPEN 9 rice", "TEMP {id} 90", "STAGE {id} serving"])
  }

  cook.run(["DISCARD 1 dropped"])
  expect cook.send("RELEASE 1 north").starts_with("ERR discard")
  cook.wait(4h)
  expect cook.send("RELEASE 2 north").starts_with("ERR discard")
}

// ## Time limits and the clock

test "a batch is marked at the moment that its time runs out, and reheating doesn't save it" {
  var cook = Terminal()
  cook.run(["OPEN 9 rice", "TEMP 1 90", "STAGE 1 cooling"])
  cook.wait(2h - 1ms)
  expect cook.send("SHOW 1").ends_with("cooling, 90C, under 1m left (first cooling step)")
  cook.wait(1ms)
  for line in ["TEMP 1 4", "STAGE 1 reheating", "TEMP 1 100", "STAGE 1 hot", "RELEASE 1 north"] {
    expect cook.send(line) == "ERR discard: it must be discarded, as its first cooling step ran out"
  }

  expect cook.send("DUMPED 1")
    == "OK #1 rice, 9 portions: thrown out, as its first cooling step ran out"
  expect cook.send("DUMPED 1").starts_with("ERR gone: it was thrown out")
}

test "a reading that shows a fridge failed overnight marks the batch at once" {
  var cook = Terminal()
  cook.run(["OPEN 9 rice", "TEMP 1 90", "STAGE 1 cooling", "TEMP 1 4", "STAGE 1 cold"])
  cook.wait(10h)
  expect cook.send("TEMP 1 12").ends_with("marked for DISCARD, as its serving time ran out")
}

// The machine's clock is set to each of these dates in turn, which may be any that it can show.
type Dates = List<Moment> where it.size <= 40

test "however the clock jumps, old food is marked by a jump forward, and new food gets its time" (
  dates: Dates,
) {
  var cook = Terminal()
  cook.run(["OPEN 5 soup"])
  for at, date in dates {
    has_run_out = date - cook.wall >= 4h
    cook.wall = date
    expect cook.send("OPEN 5 soup").ends_with("cooking, 4h00m left (cooking time)")
    expect cook.send("SHOW {at + 1}").contains("marked for DISCARD") == has_run_out
  }
}

// ## Splitting and mixing

test "one pot fills six carriers, which each carry its clock" {
  var cook = Terminal()
  cook.run(["OPEN 120 stew", "TEMP 1 90", "STAGE 1 serving"])
  cook.wait(1h)
  expect cook.send("SPLIT 1 20 20 20 20 20")
    == "ERR portions: those add up to 100, but the batch has 120"
  expect cook.send("SPLIT 1 120") == "ERR usage: SPLIT batch portions..."
  expect cook.send("SPLIT 1 120 0").starts_with("ERR value")
  expect cook.send("SPLIT 1 20 20 20 20 39 1").lines() == [
    "  #2 stew, 20 portions: serving, 90C, 3h00m left (serving time)",
    "  #3 stew, 20 portions: serving, 90C, 3h00m left (serving time)",
    "  #4 stew, 20 portions: serving, 90C, 3h00m left (serving time)",
    "  #5 stew, 20 portions: serving, 90C, 3h00m left (serving time)",
    "  #6 stew, 39 portions: serving, 90C, 3h00m left (serving time)",
    "  #7 stew, 1 portion: serving, 90C, 3h00m left (serving time)",
    "OK #1 stew, 120 portions: split into #2 to #7",
  ]
  expect cook.send("RELEASE 1 north") == "ERR gone: it was split into #2 to #7"
  cook.run(["DISCARD 6 spilled", "RELEASE 5 north"])
  expect cook.send("SPLIT 6 38 1").starts_with("ERR discard")
}

test "topping up an old pot with a fresh one keeps the old one's clock" {
  var cook = Terminal()
  cook.run(["OPEN 10 stew", "TEMP 1 90", "STAGE 1 hot"])
  cook.wait(7h)
  cook.run(["OPEN 90 stew", "TEMP 2 95", "STAGE 2 hot"])
  expect cook.send("MIX 2 1 AS big stew") == "ERR check: take its temperature first (#1)"
  cook.run(["TEMP 1 60"])
  expect cook.send("MIX 2 1 AS big stew")
    == "OK #3 big stew, 100 portions: hot, 60C, 1h00m left (hot holding time)"
  expect cook.send("MIX 2 1 AS big stew") == "ERR gone: it was mixed into #3 (#2)"
  expect cook.send("STAGE 3 serving").ends_with("1h00m left (hot holding time)")
}

test "a mixture is uncooked if any part is, and has been cooled if any part has" {
  var cook = Terminal()
  cook.run(["OPEN 5 stew", "TEMP 1 90", "OPEN 5 raw beans", "MIX 1 2 as stew"])
  expect cook.send("STAGE 3 hot") == "ERR check: take its temperature first"

  cook.run(["TEMP 3 90", "STAGE 3 cooling", "TEMP 3 4", "STAGE 3 cold", "STAGE 3 reheating"])
  cook.run(["TEMP 3 90", "STAGE 3 hot", "OPEN 90 stew", "TEMP 4 90", "STAGE 4 hot"])
  cook.run(["MIX 4 3 AS stew"])
  expect cook.send("STAGE 5 cooling").starts_with("ERR cooled")
}

test "warm food can't go into food that's past its first cooling step" {
  var cook = Terminal()
  cook.run(["OPEN 5 stew", "TEMP 1 90", "STAGE 1 cooling", "TEMP 1 20"])
  cook.wait(2h)
  cook.run(["OPEN 5 stew", "TEMP 2 90", "STAGE 2 cooling", "TEMP 1 10"])
  expect cook.send("MIX 1 2 AS stew")
    == "ERR mix: the mixture would be past its first cooling step at once"
  cook.run(["TEMP 2 21"])
  expect cook.send("MIX 1 2 AS stew").ends_with("cooling, 21C, 4h00m left (cooling time)")
}

test "a refused mixture is told why" {
  var cook = Terminal()
  cook.run(["OPEN 5 a", "OPEN 5 b", "OPEN 5 c", "OPEN 999996 d"])
  cook.run(["TEMP 2 90", "STAGE 2 hot", "DISCARD 3 burnt"])
  for (line, reply) in [
    ("MIX 1 2", "usage: MIX batch batch... AS dish"),
    ("MIX 1 2 AS", "usage: MIX batch batch... AS dish"),
    ("MIX 1 AS x", "usage: MIX batch batch... AS dish"),
    ("MIX 1 1 AS x", "value: #1 is named twice"),
    ("MIX 1 5 AS x", "missing: there is no batch #5"),
    ("MIX 1 2 AS x", "mix: cooking food can't be mixed with hot food"),
    ("MIX 1 3 AS x", `discard: it must be discarded, as a cook said "burnt" (#3)`),
    ("MIX 1 4 AS x", "value: a batch has from 1 to 1000000 portions"),
  ] {
    expect cook.send(line) == "ERR {reply}"
  }
}

// ## Discarding

test "a cook can mark a batch, and only a marked batch can be thrown out" {
  var cook = Terminal()
  cook.run(["OPEN 9 rice"])
  expect cook.send("DUMPED 1") == "ERR unmarked: mark it with DISCARD first"
  expect cook.send("DISCARD 1 broken glass")
    == `OK #1 rice, 9 portions: marked for DISCARD, as a cook said "broken glass"`
  expect cook.send("TEMP 1 100").starts_with("ERR discard")
  expect cook.send("DISCARD 1 again").starts_with("ERR discard")
}

test "a DISCARD of food that has gone elsewhere suggests RECALL, and marks nothing" {
  var cook = Terminal()
  cook.run(stew_and_rice)
  board = cook.send("BOARD")
  for (id, where_to) in [
    (1, "split into #2 to #5"),
    (5, "mixed into #9"),
    (2, "released to South hall"),
  ] {
    expect cook.send("DISCARD {id} glass")
      == "ERR gone: it was {where_to}. Type RECALL to stop its food, wherever it is now"
  }

  expect cook.send("BOARD") == board
  cook.run(["DISCARD 4 burnt", "DUMPED 4"])
  expect cook.send("DISCARD 4 glass") == `ERR gone: it was thrown out, as a cook said "burnt"`
}

test "a DISCARD that names more than one batch is refused, and marks none" {
  var cook = Terminal()
  cook.run(["OPEN 60 stew", "TEMP 1 90", "STAGE 1 serving", "SPLIT 1 20 20 20"])
  for line in ["DISCARD 2 3 glass", "DISCARD 2 #3 glass", "DISCARD 2 3, 4 glass", "DISCARD 2 3"] {
    expect cook.send(line)
      == "ERR value: discard one batch at a time, and begin the reason with a word"
    for id in 2..=4 { expect cook.send("SHOW {id}").contains(": serving,") }
  }

  expect cook.send("DISCARD 2 40C in the van").ends_with(`as a cook said "40C in the van"`)
  expect cook.send("DISCARD 3 found 2 flies").ends_with(`as a cook said "found 2 flies"`)
}

test "a second number is taken as part of a shelter's name, or of a reason that begins with a word" {
  var cook = Terminal()
  cook.run(three_carriers)
  expect cook.send("RELEASE 4 5 West")
    .starts_with("OK #4 bean stew, 40 portions: released to 5 West,")
  cook.run(["RETURN 2 road closed", "RETURN 3 road closed"])
  expect cook.send("DISCARD 2 and 3 glass").ends_with(`as a cook said "and 3 glass"`)
  expect cook.send("SHOW 3").contains(": serving,")
}

// How a cook might write one more number in a list.
table Joint   | text: Str {
  space       | " "
  hash        | " #"
  comma       | ","
  comma_space | ", "
  comma_hash  | ", #"
  space_comma | " ,"
  loose_comma | " , "
  loose_hash  | " # "
}

type Carrier = Int where 2 <= it <= 13

test "however a DISCARD lists its batches, it marks them all or is refused and marks none" (
  first: Carrier,
  others: List<(Joint, Carrier)>,
) {
  var cook = Terminal()
  cook.run(["OPEN 12 stew", "SPLIT 1{" 1".repeat(12)}"])
  list = others.map(((joint, id)) => "{joint.text}{id}").join("")
  reply = cook.send("DISCARD {first}{list} glass")
  if others.is_empty() { expect reply.starts_with("OK") }
  for id in 2..=13 {
    is_named = id == first or others.any(other => other.1 == id)
    expect cook.send("SHOW {id}").contains("marked") == (is_named and reply.starts_with("OK"))
  }
}

// ## Recalls and calls

test "a recall marks the food that's on hand and recalls what went out, and nothing else" {
  var cook = Terminal()
  cook.run(stew_and_rice)
  others = [1, 5, 6, 7, 8, 9].map(id => (id, cook.send("HISTORY {id}")))
  why = `as a cook recalled #1 and said "glass in the pot"`
  expect cook.send("RECALL 1 glass in the pot").lines() == [
    "  #2 bean stew, 30 portions: RECALLED from South hall, {why}",
    "  #3 bean stew, 30 portions: RECALLED from north school, {why}",
    "  #4 bean stew, 30 portions: marked for DISCARD, {why}",
    "  #10 stew and rice, 25 portions: RECALLED from North school, {why}",
    "  #11 stew and rice, 25 portions: marked for DISCARD, {why}",
    "OK 2 batches marked, 3 to call",
  ]
  for line in ["RELEASE 11 West", "MIX 4 8 AS stew"] {
    expect cook.send(line).starts_with("ERR discard:")
  }

  expect last_entry(edit cook, 11) == "#11 marked for DISCARD, {why}"
  expect last_entry(edit cook, 10) == "#10 RECALLED from North school, {why}"
  for (id, history) in others { expect cook.send("HISTORY {id}") == history }
  expect cook.send("TRACE 1").ends_with("55 portions on hand, 85 released, 0 thrown out")
  expect cook.send("DUMPED 4") == "OK #4 bean stew, 30 portions: thrown out, {why}"
  cook.run(["RELEASE 8 West"])
}

test "a second recall leaves each batch its first reason, and adds no entry" {
  var cook = Terminal()
  cook.run(stew_and_rice + ["RECALL 1 glass"])
  ends = [2, 3, 4, 10, 11].map(id => (id, cook.send("HISTORY {id}")))
  expect outline(cook.send("RECALL 1 glass")) == "#2 #3 #4 #10 #11 OK 0 batches marked, 0 to call"
  expect outline(cook.send("RECALL 6 mould")) == "#8 #10 #11 OK 1 batch marked, 0 to call"
  expect cook.send("SHOW 8").ends_with(`recalled #6 and said "mould"`)
  for (id, history) in ends { expect cook.send("HISTORY {id}") == history }
}

test "a recall finds food that's out of time or thrown out, and recalls what went out long ago" {
  var cook = Terminal()
  cook.run(stew_and_rice + ["DISCARD 4 burnt", "DUMPED 4"])
  cook.wait(each(5h, 24h * 3_650))
  expect cook.send("RECALL 1 people are ill").ends_with("\nOK 0 batches marked, 3 to call")
  expect last_entry(edit cook, 11) == "#11 marked for DISCARD, as its serving time ran out"
  expect last_entry(edit cook, 4) == `#4 thrown out, as a cook said "burnt"`
  expect cook.send("TRACE 1")
    .ends_with("\nOK 5 batches: 25 portions on hand, 85 released, 30 thrown out")
}

test "recalling one carrier leaves the others, until their pot is recalled" {
  var cook = Terminal()
  cook.run(stew_and_rice)
  reply = cook.send("RECALL 10 glass")
  expect outline(reply) == "#10 NOTE OK 0 batches marked, 1 to call"
  expect reply.contains("#10 was made from #9,")
  cook.run(["RELEASE 11 West"])
  expect cook.send("RECALL 9 glass").ends_with("\nOK 0 batches marked, 1 to call")
  expect outline(cook.send("BOARD"))
    == "CALL #10 #11 SERVE #4 #8 OK 2 batches on hand, 60 portions, 2 to call"
}

test "a refused recall is told why, and so is any other step on a recalled batch" {
  var cook = Terminal()
  cook.run(stew_and_rice)
  for (line, reply) in [
    ("RECALL 12 glass", "missing: there is no batch #12"),
    ("RECALL 1", "usage: RECALL batch reason"),
    ("RECALL 1 6 glass", "value: recall one batch at a time, and begin the reason with a word"),
    ("RECALL 1 {"x".repeat(121)}", "value: a name or a reason is up to 120 bytes of plain text"),
  ] {
    expect cook.send(line) == "ERR {reply}"
  }

  expect outline(cook.send("RECALL 2 glass")) == "#2 NOTE OK 0 batches marked, 1 to call"
  for line in [
    "TEMP 2 80", "STAGE 2 hot", "SPLIT 2 15 15", "RELEASE 2 West", "DISCARD 2 glass", "DUMPED 2",
  ] {
    expect cook.send(line)
      == `ERR gone: it was RECALLED from South hall, as a cook recalled #2 and said "glass"`
  }

  expect cook.send("MIX 4 2 AS stew").starts_with("ERR gone: it was RECALLED")
  expect cook.send("HELP").contains("\n  RECALL batch reason ")
}

test "CALLED takes just that batch off the board, and no later recall puts it back" {
  var cook = Terminal()
  cook.run(stew_and_rice + ["RECALL 1 glass"])
  told = "OK #3 bean stew, 30 portions: RECALLED from north school,"
    + ` as a cook recalled #1 and said "glass", and the shelter was told`
  expect cook.send("CALLED 3 they binned it") == told
  expect cook.send("SHOW 3") == told
  expect last_entry(edit cook, 3) == `#3 the shelter was told, and a cook noted "they binned it"`
  expect outline(cook.send("BOARD"))
    == "CALL #10 #2 DISCARD #4 #11 SERVE #8 OK 3 batches on hand, 85 portions, 2 to call"

  expect cook.send("RECALL 1 glass").ends_with("\nOK 0 batches marked, 0 to call")
  expect cook.send("RECALL 6 mould").ends_with("\nOK 1 batch marked, 0 to call")
  expect outline(cook.send("BOARD"))
    == "CALL #10 #2 DISCARD #4 #8 #11 OK 3 batches on hand, 85 portions, 2 to call"
}

test "a refused CALLED is told why" {
  var cook = Terminal()
  cook.run(stew_and_rice)
  not_due = "order: that batch isn't waiting for a call"
  expect cook.send("CALLED 2 told") == "ERR {not_due}"
  cook.run(["RECALL 1 glass", "CALLED 3 they binned it", "DUMPED 11"])
  for id in [3, 4, 1, 5, 8, 11] { expect cook.send("CALLED {id} told") == "ERR {not_due}" }
  for (line, reply) in [
    ("CALLED 12 told", "missing: there is no batch #12"),
    ("CALLED 10", "usage: CALLED batch note"),
    ("CALLED 10 2 told", "value: name one batch at a time, and begin the note with a word"),
    ("CALLED 10 {"x".repeat(121)}", "value: a name or a reason is up to 120 bytes of plain text"),
  ] {
    expect cook.send(line) == "ERR {reply}"
  }

  for id in [2, 3] { expect cook.send("DUMPED {id}").starts_with("ERR gone:") }
  expect cook.send("BOARD").ends_with(", 2 to call")
  expect cook.send("HELP").contains("\n  CALLED batch note ")
}

// ## Returns

test "a carrier comes back under its own number, with clocks that kept running" {
  var cook = Terminal()
  cook.run(three_carriers)
  cook.wait(1h)
  line = "OK #2 bean stew, 40 portions: serving, 90C, 3h00m left (serving time)"
  expect cook.send("RETURN 2 road closed") == line
  expect cook.send("SHOW 2") == line
  expect outline(cook.send("BOARD")) == "SERVE #2 #4 OK 2 batches on hand, 80 portions"
  expect cook.send("TRACE 1")
    .ends_with("\nOK 3 batches: 80 portions on hand, 40 released, 0 thrown out")
  expect last_entries(edit cook, 2, 2) == [
    "#2 released to North school",
    `#2 returned from North school, as a cook said "road closed"`,
  ]
}

test "a carrier can go out and come back again" {
  var cook = Terminal()
  cook.run(three_carriers)
  cook.wait(1h)
  cook.run(["RETURN 2 road closed"])
  expect cook.send("RELEASE 2 West")
    == "OK #2 bean stew, 40 portions: released to West, 3h00m left (serving time)"
  cook.wait(1h)
  expect cook.send("RETURN 2 hall is full")
    == "OK #2 bean stew, 40 portions: serving, 90C, 2h00m left (serving time)"
  expect last_entries(edit cook, 2, 4) == [
    "#2 released to North school",
    `#2 returned from North school, as a cook said "road closed"`,
    "#2 released to West",
    `#2 returned from West, as a cook said "hall is full"`,
  ]
}

test "a carrier that has come back takes its clocks and its history into a mixture" {
  var cook = Terminal()
  cook.run(three_carriers)
  cook.wait(1h)
  cook.run(["RETURN 2 road closed", "OPEN 20 rice", "TEMP 5 90", "STAGE 5 serving"])
  expect cook.send("MIX 2 5 AS stew and rice")
    == "OK #6 stew and rice, 60 portions: serving, 90C, 3h00m left (serving time)"
  expect outline(cook.send("TRACE 1"))
    == "#3 #4 #6 OK 3 batches: 100 portions on hand, 40 released, 0 thrown out"
  history = cook.send("HISTORY 6")
  expect history.contains("#2 released to North") and history.contains("#2 returned from North")
}

test "a carrier that's out of time comes back marked" {
  var cook = Terminal()
  cook.run(three_carriers)
  cook.wait(3h + 59m)
  expect cook.send("RETURN 2 road closed").ends_with(", 1m left (serving time)")
  cook.wait(each(1m, 24h * 3_650))
  expect cook.send("RETURN 3 road closed")
    == "OK #3 bean stew, 40 portions: marked for DISCARD, as its serving time ran out"
  expect last_entries(edit cook, 3, 2) == [
    `#3 returned from South hall, as a cook said "road closed"`,
    "#3 marked for DISCARD, as its serving time ran out",
  ]
  expect cook.send("RELEASE 3 West").starts_with("ERR discard:")
  cook.run(["DUMPED 3"])
  expect cook.send("TRACE 1")
    .ends_with("\nOK 3 batches: 80 portions on hand, 0 released, 40 thrown out")
}

test "a carrier needs time under the rules that it left with and the new, and then goes by the new" {
  (serving_minutes, age, standing): (units.Minutes, Duration, Str) = each(
    (60, 59m, "serving, 90C, 1m left (serving time)"),
    (60, 1h, "marked for DISCARD, as its serving time ran out"),
    (480, 3h, "serving, 90C, 5h00m left (serving time)"),
    (480, 4h, "marked for DISCARD, as its serving time ran out"),
  )

  var cook = Terminal()
  cook.run(three_carriers)
  cook.adopt_serving_time(serving_minutes)
  cook.wait(age)
  expect cook.send("RETURN 2 road closed") == "OK #2 bean stew, 40 portions: {standing}"
}

test "a carrier that's out of time under both sets of rules names the limit that it reached first" {
  (serving_minutes, limit): (units.Minutes, Str) = each((60, "serving"), (480, "hot holding"))
  var cook = Terminal()
  cook.run(["OPEN 9 rice", "TEMP 1 90", "STAGE 1 hot"])
  cook.wait(6h)
  cook.run(["TEMP 1 60", "STAGE 1 serving", "RELEASE 1 north"])
  cook.adopt_serving_time(serving_minutes)
  cook.wait(9h)
  expect cook.send("RETURN 1 road closed").ends_with("as its {limit} time ran out")
}

test "a refused return is told why" {
  var cook = Terminal()
  cook.run(three_carriers)
  not_out = "order: that batch isn't out at a shelter"
  for (line, reply) in [
    ("RETURN 4 road closed", not_out),
    ("RETURN 1 road closed", not_out),
    ("RETURN 5 road closed", "missing: there is no batch #5"),
    (
      "RETURN 2 3 road closed",
      "value: return one batch at a time, and begin the reason with a word",
    ),
    ("RETURN 2 {"x".repeat(121)}", "value: a name or a reason is up to 120 bytes of plain text"),
    ("RETURN 2", "usage: RETURN batch reason"),
  ] {
    expect cook.send(line) == "ERR {reply}"
  }

  expect cook.send("BOARD").ends_with("\nOK 1 batch on hand, 40 portions")
  cook.run(["return #2 road closed"])
  expect cook.send("return #2 road closed") == "ERR {not_out}"
  for (step, id) in [("MIX 2 4 AS stew", 2), ("DISCARD 5 burnt", 5), ("DUMPED 5", 5)] {
    cook.run([step])
    expect cook.send("RETURN {id} road closed") == "ERR {not_out}"
  }

  expect cook.send("HELP").contains("\n  RETURN batch reason ")
}

test "a recalled carrier comes back marked, and is on the board until its shelter is told" {
  var cook = Terminal()
  cook.run(three_carriers + ["RECALL 1 glass"])
  why = `as a cook recalled #1 and said "glass", and North school`
  expect cook.send("RETURN 2 road closed")
    == "OK #2 bean stew, 40 portions: marked for DISCARD, {why} is still to be told"
  expect cook.send("RELEASE 2 West").starts_with("ERR discard:")
  expect cook.send("RETURN 2 road closed").starts_with("ERR order:")
  expect cook.send("RECALL 1 mould").ends_with("\nOK 0 batches marked, 0 to call")
  expect cook.send("TRACE 1").ends_with("80 portions on hand, 40 released, 0 thrown out")
  expect outline(cook.send("BOARD"))
    == "CALL #2 #3 DISCARD #2 #4 OK 2 batches on hand, 80 portions, 2 to call"

  if each(true, false) {
    expect cook.send("CALLED 2 told").ends_with("marked for DISCARD, {why} was told")
    cook.run(["DUMPED 2"])
  } else {
    cook.run(["DUMPED 2"])
    expect outline(cook.send("BOARD")).starts_with("CALL #2 #3 DISCARD #4 OK")
    cook.run(["CALLED 2 told"])
  }

  expect cook.send("SHOW 2") == "OK #2 bean stew, 40 portions: thrown out, {why} was told"
  expect cook.send("CALLED 2 told").starts_with("ERR order:")
  expect outline(cook.send("BOARD")).starts_with("CALL #3 DISCARD #4 OK")
}

test "a recalled carrier whose shelter was told needs no second call, and says if it's out of time" {
  (age, ran_out) = each((4h - 1ms, ""), (4h, ", and its serving time ran out"))
  var cook = Terminal()
  cook.run(three_carriers + ["RECALL 2 glass", "CALLED 2 it's on its way back"])
  cook.adopt_serving_time(each(240, 480))
  cook.wait(age)
  expect cook.send("RETURN 2 recalled").ends_with(
    `DISCARD, as a cook recalled #2 and said "glass"` + "{ran_out}, and North school was told"
  )
  expect cook.send("BOARD").ends_with("\nOK 2 batches on hand, 80 portions")
}

test "a recall marks a carrier that has come back, and calls only where one is now" {
  var cook = Terminal()
  cook.run(three_carriers + ["RETURN 2 road closed", "RETURN 3 hall is full", "RELEASE 3 West"])
  expect cook.send("RECALL 1 glass").ends_with("\nOK 2 batches marked, 1 to call")
  expect cook.send("SHOW 3").contains("RECALLED from West")
}

// ## The wait for RESUME

test "while the kitchen waits for RESUME, food can only be got rid of" {
  var cook = Terminal()
  cook.run(["OPEN 60 stew", "TEMP 1 90", "STAGE 1 serving", "SPLIT 1 20 20 20"])
  cook.run(["OPEN 5 rice", "TEMP 5 90"])
  cook.restart()
  for line in [
    "OPEN 5 rice", "TEMP 2 80", "STAGE 5 hot", "SPLIT 2 5 15", "MIX 2 3 AS stew", "RELEASE 2 north",
  ] {
    expect cook.send(line).starts_with("ERR resume:")
  }

  cook.run(["DISCARD 2 glass", "DUMPED 2", "DISCARD 3 glass"])
  expect cook.send("RESUME 4h") == "OK 4h00m counted since the server stopped, 2 batches marked"
  for id in 1..=5 {
    expect cook.send("HISTORY {id}").contains("the server stopped 4h00m ago") == (id >= 4)
  }
}

test "RESUME takes minutes, hours or both" {
  (figure, shown) = each(
    ("0m", "0m"),
    ("45m", "45m"),
    ("90M", "1h30m"),
    ("9H", "9h00m"),
    ("9h05m", "9h05m"),
    ("9H5m", "9h05m"),
    ("9998h59m", "9998h59m"),
    ("9999h", "9999h00m"),
    ("599940m", "9999h00m"),
  )

  var cook = Terminal()
  cook.run(["OPEN 9 rice"])
  cook.restart()
  cook.run(["RESUME {figure}"])
  expect cook.send("HISTORY 1").contains("#1 a cook said that the server stopped {shown} ago\n")
}

test "RESUME refuses a time with no unit, or that's out of range, and goes on waiting" {
  var cook = Terminal()
  cook.run(["OPEN 9 rice"])
  cook.restart()
  for figure in [
    "9", "0", "9h05", "9h60m", "h", "m", "9hm", "h5m", "5m9h", "9h5h", "-1h", "+1h", "1.5h", "9:05",
    "2d", "10000h", "9999h01m", "599941m", "999999999999999999h", "99999999999999999999m",
  ] {
    expect cook.send("RESUME {figure}")
      == "ERR value: a time is written as 45m, 9h or 9h05m, up to 9999h"
  }

  for line in ["RESUME", "RESUME 9h 05m"] { expect cook.send(line) == "ERR usage: RESUME time" }
  expect cook.send("TEMP 1 90").starts_with("ERR resume:")
  expect cook.send("HELP").contains("\n  RESUME time ")
}

test "with no carrier out, the wait ends with the last usable batch, and a new one doesn't renew it" {
  var cook = Terminal()
  cook.run(["OPEN 9 rice"])
  cook.restart()
  expect cook.send("OPEN 9 rice").starts_with("ERR resume:")
  if each(true, false) { cook.run(["DISCARD 1 cold"]) } else { cook.wait(4h) }
  cook.run(["OPEN 9 rice", "TEMP 2 90"])
  expect cook.send("RESUME 1h").starts_with("ERR order:")
}

test "a recall works during a wait, which ends if it leaves no good food on hand or out" {
  var cook = Terminal()
  cook.run(stew_and_rice)
  cook.restart()
  expect outline(cook.send("RECALL 1 glass"))
    == "WARNING #2 #3 #4 #10 #11 OK 2 batches marked, 3 to call"
  expect cook.send("RELEASE 8 West").starts_with("ERR resume:")
  expect outline(cook.send("RECALL 6 mould")) == "#8 #10 #11 OK 1 batch marked, 0 to call"
  cook.run(["OPEN 9 rice"])
}

test "a return is refused during a wait, and RESUME ages the food that's out too" {
  var cook = Terminal()
  cook.run(three_carriers)
  cook.restart()
  expect cook.send("RETURN 2 road closed").starts_with("ERR resume:")
  cook.run(["RESUME 1h"])
  expect cook.send("RETURN 2 road closed").ends_with(", 3h00m left (serving time)")
}

// Starts the server again with #2 and #3 out, and leaves no batch usable.
fn restart_with_carriers_out() -> Terminal {
  var cook = Terminal()
  cook.run(three_carriers)
  if each(true, false) {
    cook.run(["RELEASE 4 West"])
    cook.restart()
  } else {
    cook.restart()
    cook.run(["DISCARD 4 cold"])
  }

  cook
}

test "carriers that are out hold a wait, and come back usable after it" {
  var cook = restart_with_carriers_out()
  for line in ["RETURN 2 road closed", "OPEN 20 rice"] {
    expect cook.send(line).starts_with("ERR resume:")
  }

  cook.run(["RESUME 30m", "OPEN 20 rice"])
  expect cook.send("RETURN 2 road closed")
    == "OK #2 bean stew, 40 portions: serving, 90C, 3h30m left (serving time)"
}

test "the wait ends once every carrier is recalled or out of time" {
  var cook = restart_with_carriers_out()
  cook.wait(4h - 1ms)
  expect outline(cook.send("RECALL 3 glass")) == "WARNING #3 NOTE OK 0 batches marked, 1 to call"
  if each(true, false) { cook.wait(1ms) } else { cook.run(["RECALL 1 glass"]) }
  expect cook.send("RESUME 1h").starts_with("ERR order:")
  expect cook.send("RETURN 2 road closed").starts_with("OK #2 bean stew, 40 portions: marked")
  cook.run(["OPEN 9 rice"])
}

test "a carrier holds the wait for as long as SHOW gives it time, whatever the rules are now" {
  var cook = restart_with_carriers_out()
  cook.adopt_serving_time(each(60, 480))
  cook.wait(3h)
  expect outline(cook.send("SHOW 2"))
    == "WARNING OK #2 bean stew, 40 portions: released to North school, 1h00m left (serving time)"
  cook.wait(1h)
  cook.run(["OPEN 9 rice"])
}

// ## A kitchen that's restarted, beside one that never stops

// What happens next in a kitchen that delivers. A batch is counted back from the latest.
type Recent = Int where 0 <= it <= 3

type Delivery =
  | cook_and_send
  | cook_and_keep
  | release(Recent)
  | take_back(Recent)
  | discard(Recent)
  | recall(Recent)
  | wait(minutes: u8)
  | restart(minutes_off: u8)

// One kitchen that's restarted on a true clock, and one that never stops. `stopped` is the first
// stop since the last RESUME or OPEN.
data Twins { restarted: Terminal, steady: Terminal, stopped: Moment? = none, batches: Int = 0 }

// The cook types RESUME only when a step is refused for the lack of it.
fn Twins.send(edit self, line: Str) {
  var reply = @restarted.send(line)
  if reply.starts_with("ERR resume:") {
    stopped = @stopped.take() else panic("there's a wait only after a stop")
    @restarted.run(["RESUME {(@restarted.wall - stopped) / 1m}m"])
    reply = @restarted.send(line)
  }

  if line.starts_with("OPEN") { @stopped = none }
  expect reply.lines().last() == @steady.send(line).lines().last()
}

fn Twins.wait(edit self, minutes: u8) {
  @restarted.wait(Int(minutes) * 1m)
  @steady.wait(Int(minutes) * 1m)
}

fn Twins.take_step(edit self, step: Delivery) {
  match step {
    :cook_and_send | :cook_and_keep => {
      @batches += 1
      @send("OPEN 9 rice")
      @send("TEMP {@batches} 74")
      @send("STAGE {@batches} serving")
      if step is :cook_and_send { @send("RELEASE {@batches} north") }
    }
    :release(back) => @send("RELEASE {@batches - back} north")
    :take_back(back) => @send("RETURN {@batches - back} road closed")
    :discard(back) => @send("DISCARD {@batches - back} burnt")
    :recall(back) => @send("RECALL {@batches - back} glass")
    :wait(minutes) => @wait(minutes)
    :restart(minutes_off) => {
      @stopped = @stopped else @restarted.wall
      @wait(minutes_off)
      @restarted.restart()
      @restarted.kitchen.adopt(samples.example_rules(), @restarted.start, @restarted.wall)
    }
  }
}

test "a kitchen whose restarts are honestly answered fares just like one that never stops" (
  steps: List<Delivery>,
) {
  var twins = Twins { restarted: Terminal(), steady: Terminal() }
  for step in steps { twins.take_step(step) }
  for id in 1..=twins.batches { twins.send("RETURN {id} road closed") }
}
