import ./samples { outline, stew_and_rice, Terminal }

test "a history has each step that was taken, and none that was refused" {
  var cook = Terminal()
  cook.run(["OPEN 9 rice"])
  cook.wait(45m)
  cook.run(["TEMP 1 90", "STAGE 1 hot"])
  expect cook.send("STAGE 1 cold").starts_with("ERR")
  cook.wait(5h)
  cook.run(["TEMP 1 30", "DUMPED 1"])
  expect cook.send("HISTORY 1").lines() == [
    "  2027-01-15 08:00 UTC #1 opened as 9 portions of rice",
    "  2027-01-15 08:45 UTC #1 measured 90C",
    "  2027-01-15 08:45 UTC #1 moved to hot",
    "  2027-01-15 13:45 UTC #1 measured 30C",
    "  2027-01-15 13:45 UTC #1 wasn't kept hot, so counts as serving since its last good reading",
    "  2027-01-15 13:45 UTC #1 marked for DISCARD, as its serving time ran out",
    "  2027-01-15 13:45 UTC #1 thrown out, as its serving time ran out",
    "OK #1 rice, 9 portions: thrown out, as its serving time ran out",
  ]
  expect cook.send("HISTORY 2") == "ERR missing: there is no batch #2"
}

test "a long history comes in pages, from the latest back" {
  var cook = Terminal()
  cook.run(["OPEN 9 rice"])
  for _ in 0..199 { cook.run(["TEMP 1 50"]) }
  expect cook.send("HISTORY 1").lines()[0].ends_with("opened as 9 portions of rice")
  for page in ["0", "2", "x"] {
    expect cook.send("HISTORY 1 {page}") == "ERR value: there is no such page"
  }

  cook.run(["TEMP 1 51"])
  latest = cook.send("HISTORY 1").lines().map(line => "{line}")
  expect latest[0] == "  For earlier entries, type HISTORY 1 2"
  expect latest.size == 202 and latest[200].ends_with("measured 51C")
  expect cook.send("HISTORY 1 2").contains("#1 opened as 9 portions of rice\nOK")
}

test "a piece's history has its pot's, but not the other pieces'" {
  var cook = Terminal()
  cook.run(["OPEN 9 rice", "TEMP 1 50", "SPLIT 1 4 5", "TEMP 2 60", "TEMP 3 70"])
  expect cook.send("HISTORY 3").lines()[..5] == [
    "  2027-01-15 08:00 UTC #1 opened as 9 portions of rice",
    "  2027-01-15 08:00 UTC #1 measured 50C",
    "  2027-01-15 08:00 UTC #1 split into #2 to #3",
    "  2027-01-15 08:00 UTC #3 made from #1 as 5 portions of rice",
    "  2027-01-15 08:00 UTC #3 measured 70C",
  ]
}

test "a mixture's history has each of its parts', and a pot that they share just once" {
  var cook = Terminal()
  cook.run(["OPEN 9 rice", "SPLIT 1 4 5", "MIX 3 2 AS pilaf"])
  expect cook.send("HISTORY 4").lines() == [
    "  2027-01-15 08:00 UTC #1 opened as 9 portions of rice",
    "  2027-01-15 08:00 UTC #1 split into #2 to #3",
    "  2027-01-15 08:00 UTC #2 made from #1 as 4 portions of rice",
    "  2027-01-15 08:00 UTC #2 mixed into #4",
    "  2027-01-15 08:00 UTC #3 made from #1 as 5 portions of rice",
    "  2027-01-15 08:00 UTC #3 mixed into #4",
    "  2027-01-15 08:00 UTC #4 made from #3 + #2 as 9 portions of pilaf",
    "OK #4 pilaf, 9 portions: cooking, 4h00m left (cooking time)",
  ]
}

test "the pages of a history that was split and mixed many times have every entry once" {
  var cook = Terminal()
  cook.run(["OPEN 9 rice"])
  for id in 1..300 by 3 {
    cook.run(["SPLIT {id} 4 5", "MIX {id + 1} {id + 2} AS rice"])
  }

  var entries = List<Text>()
  for page in 1..=4 {
    reply = cook.send("HISTORY 301 {page}")
    for line in reply.lines() {
      if line.contains("UTC") { entries.push(line) }
    }
  }

  expect entries.size == 601 and Set.of(entries).size == 601
}

test "while the kitchen waits for RESUME, each report of times begins with a warning" {
  var cook = Terminal()
  cook.run(["OPEN 9 rice"])
  (line, has_times) = each(
    ("BOARD", true),
    ("SHOW 1", true),
    ("HISTORY 1", true),
    ("TRACE 1", true),
    ("RULES", false),
    ("HELP", false),
  )
  usual = cook.send(line)
  cook.restart()
  warning =
    "  WARNING: these times may be too long, until RESUME says how long ago the server stopped\n"
  expect cook.send(line) == if has_times { "{warning}{usual}" } else { usual }
  cook.run([each("RESUME 0m", "DISCARD 1 cold")])
  expect not cook.send(line).contains("WARNING")
}

test "a trace lists where a batch's food has gone, and nothing backward or sideways" {
  var cook = Terminal()
  cook.run(stew_and_rice)
  expect cook.send("TRACE 1").lines() == [
    "  #2 bean stew, 30 portions: released to South hall, 4h00m left (serving time)",
    "  #3 bean stew, 30 portions: released to north school, 4h00m left (serving time)",
    "  #4 bean stew, 30 portions: serving, 90C, 4h00m left (serving time)",
    "  #10 stew and rice, 25 portions: released to North school, 4h00m left (serving time)",
    "  #11 stew and rice, 25 portions: serving, 90C, 4h00m left (serving time)",
    "OK 5 batches: 55 portions on hand, 85 released, 0 thrown out",
  ]
  expect outline(cook.send("TRACE 6"))
    == "#8 #10 #11 OK 3 batches: 55 portions on hand, 25 released, 0 thrown out"
  expect outline(cook.send("TRACE 9"))
    == "#10 #11 NOTE OK 2 batches: 25 portions on hand, 25 released, 0 thrown out"
  expect cook.send("TRACE 9").contains("#9 was made from #5 and #7,")
  expect cook.send("TRACE 4").lines() == [
    "  #4 bean stew, 30 portions: serving, 90C, 4h00m left (serving time)",
    "  NOTE: #4 was made from #1, so the trouble may have begun there",
    "OK 1 batch: 30 portions on hand, 0 released, 0 thrown out",
  ]
  expect cook.send("TRACE 12") == "ERR missing: there is no batch #12"
  expect cook.send("TRACE 1 6") == "ERR usage: TRACE batch"
  expect cook.send("BOARD").ends_with("\nOK 3 batches on hand, 85 portions")
  expect cook.send("HELP").contains("\n  TRACE batch ")
}

test "a trace lists a batch once, however many ways the food got there" {
  var cook = Terminal()
  cook.run(["OPEN 9 rice"])
  for id in 1..400 by 4 {
    cook.run(["SPLIT {id} 2 3 4", "MIX {id + 1} {id + 2} {id + 3} AS rice"])
  }

  expect outline(cook.send("TRACE 1"))
    == "#401 OK 1 batch: 9 portions on hand, 0 released, 0 thrown out"
  expect cook.send("TRACE 5").contains("#5 was made from #2, #3 and #4,")
}
