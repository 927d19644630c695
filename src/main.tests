// These tests run the real main on a simulated network, disk and clock.
import tasks
import server/scenarios {
  kill, move_clock, power_loss, run_command, set_disk_fault, start, wait, write_bytes, write_file,
}
import ./samples { outline, stew_and_rice, three_carriers }

with scenarios

fn with_server(scenario: fn()) {
  scenarios.run(
    main,
    settings: ["--listen", "127.0.0.1:8090", "--rules", "rules.json"],
    files: [("rules.json", samples.rules_file)],
    scenario,
  )
}

const greeting = "OK Field Kitchen Batch Clock. Type HELP for the commands\r\n"

// Sends a line on the named terminal, which stays open. Returns the reply without any greeting.
fn send(terminal: Str, line: Str) -> Text {
  received = write_bytes(terminal, "{line}\r\n", 10s).bytes().utf8_lossy()
  received.trim_prefix(greeting).replace("\r\n", "\n").trim_end()
}

// Sends lines that all have to be accepted.
fn send_all(terminal: Str, lines: [Str]) {
  for line in lines {
    expect send(terminal, line).lines().last() is some(last) and last.starts_with("OK")
  }
}

// Leaves batch 1 ready to release.
fn serve_a_pot() {
  send_all("cook", ["OPEN 60 stew", "TEMP 1 90", "STAGE 1 serving"])
}

// Ends any wait without adding time, so that a test sees what was saved.
fn resume_if_asked(terminal: Str) {
  reply = send(terminal, "RESUME 0m")
  expect reply.starts_with("OK") or reply.starts_with("ERR order:")
}

// Cuts the power, and starts the server once the machine's clock has moved this far.
fn cut_power(clock_moves: Duration) {
  power_loss()
  move_clock(clock_moves)
  start([])
}

fn restart_with_rules(rules: [u8], downtime: Duration = 0s) {
  kill()
  wait(downtime)
  write_file("rules.json", rules)
  start([])
}

// The example rules, but with another serving time.
fn rules_serving_for(minutes: Int) -> List<u8> {
  samples.rules_file.replace(`"max_minutes": 240`, "\"max_minutes\": {minutes}")
}

// The example rules, but with a stage's `reach_celsius` changed from 74.
fn rules_reaching(stage: Str, celsius: Int) -> List<u8> {
  setting = "\"{stage}\": \{ \"reach_celsius\":"
  samples.rules_file.replace("{setting} 74", "{setting} {celsius}")
}

// ## Connections

test "a terminal is greeted, and blank lines and letter case don't matter" {
  with_server(() => {
    expect write_bytes("cook", "", 1s).bytes() == greeting
    expect send("cook", "\n  \n open  120  bean stew ").starts_with("OK #1 bean stew, 120 ")
  })
}

test "a first line that isn't a command closes the connection, but a later typo doesn't" {
  with_server(() => {
    reply = write_bytes("stranger", "HELO\nOPEN 5 soup\n", 1s)
    expect reply.bytes() == "{greeting}ERR unknown: that isn't a command. Connect again\r\n"
    expect reply.is_closed()

    expect send("cook", "OPEN 5 soup").starts_with("OK #1 ")
    expect send("cook", "OPNE 5 soup").starts_with("ERR unknown")
    expect send("cook", "OPEN 5 soup").starts_with("OK #2 ")
  })
}

test "a line that isn't UTF-8 is refused as that" {
  with_server(() => {
    expect send("cook", "OPEN 5 crème").starts_with("OK #1 crème")
    reply = write_bytes("cook", concat(["OPEN 5 cr", [0xe8], "me\n"]), 1s)
    expect reply.bytes() == "ERR value: that line isn't UTF-8 text\r\n"
  })
}

test "a line that's too long or is cut off isn't run" {
  with_server(() => {
    expect send("long", "OPEN 5 soup{" ".repeat(3_000)}").starts_with("ERR long")
    _ = write_bytes("cut", "OPEN 5 so", 1s)
    scenarios.close("cut")
    expect send("cook", "OPEN 5 soup").starts_with("OK #1 ")
  })
}

test "a cook can read the commands and the kitchen's rules, and leave" {
  with_server(() => {
    expect send("cook", "help").starts_with("  OPEN portions dish          start cooking a batch\n")
    expect send("cook", "RULES").lines() == [
      "  cooking    reach 74C within 4h00m, check every 1h00m",
      "  hot        57C or above for up to 8h00m, check every 2h00m",
      "  cooling    21C within 2h00m and cold within 6h00m, check every 30m",
      "  cold       5C or below, check every 4h00m",
      "  reheating  reach 74C within 2h00m, check every 30m",
      "  serving    off temperature control for up to 4h00m",
      "  Food keeps for 72h00m at most, and may be cooled 1 time.",
      "  A reading is fresh for 15m.",
      "OK",
    ]

    reply = write_bytes("cook", "QUIT\n", 1s)
    expect reply.bytes() == "OK goodbye\r\n" and reply.is_closed()
  })
}

// ## Cooks who act at the same time

test "cooks who open batches at once get different numbers" {
  with_server(() => {
    replies = simulate(only: [], () => tasks.map_index(3, i => send("cook-{i}", "OPEN 5 soup")))
    expect replies.map(reply => reply.first_bytes(6)).sorted() == ["OK #1 ", "OK #2 ", "OK #3 "]
  })
}

test "when cooks release and discard one batch at once, only one of them succeeds" {
  with_server(() => {
    serve_a_pot()
    lines = ["RELEASE 1 north", "RELEASE 1 south", "DISCARD 1 glass"]
    replies = simulate(only: [], () => tasks.map(lines, line => send(line, line)))
    expect replies.filter(reply => not reply.starts_with("ERR")) == [send("cook", "SHOW 1")]
  })
}

test "when cooks mix, split and release one batch at once, its food goes just one way" {
  with_server(() => {
    serve_a_pot()
    send_all("cook", ["SPLIT 1 20 40"])
    lines = ["MIX 2 3 AS stew", "SPLIT 2 5 15", "RELEASE 2 north"]
    replies = simulate(only: [], () => tasks.map(lines, line => send(line, line)))
    expect replies.count(reply => reply.contains("OK #")) == 1
    expect replies.count(reply => reply.starts_with("ERR gone")) == 2
  })
}

test "cooks who ask at once about food that has just run out of time all see its mark" {
  with_server(() => {
    serve_a_pot()
    move_clock(4h)
    replies = simulate(only: [], () => tasks.map_index(3, i => send("cook-{i}", "SHOW 1")))
    for reply in replies { expect reply.contains("marked for DISCARD") }
  })
}

// Sends a step just before batch 1's time runs out, and asks for a report just after, while the
// step is still being saved. Returns both replies.
fn race_the_limit(line: Str) -> (Text, Text) {
  wait(4h - 2s)
  set_disk_fault(:slow(3s))
  tasks.all(
    () => send("cook", line),
    () => {
      wait(2.5s)
      send("other", "SHOW 1")
    },
  )
}

test "a batch that's released in its last second isn't reported as marked" {
  with_server(() => {
    serve_a_pot()
    (release, report) = race_the_limit("RELEASE 1 north")
    expect release.starts_with("OK #1 stew, 60 portions: released to north")
    expect report.starts_with("OK #1 stew, 60 portions: released to north")
  })
}

test "when cooks resume and release at once, one figure counts, and nothing slips out before it" {
  with_server(() => {
    serve_a_pot()
    cut_power(clock_moves: 0s)
    lines = ["RESUME 5h", "RESUME 6h", "RELEASE 1 north"]
    replies = simulate(only: [], () => tasks.map(lines, line => send(line, line)))
    expect replies.count(reply => reply.starts_with("OK")) == 1
    expect replies.count(reply => reply.starts_with("ERR order:")) == 1
    expect replies[2].starts_with("ERR resume:") or replies[2].starts_with("ERR discard:")
  })
}

test "a batch that's released just as its pot is recalled is refused, or is on the board to call" {
  with_server(() => {
    send_all("cook", stew_and_rice)
    (recall, release) = simulate(only: [], () => {
      tasks.all(() => send("one", "RECALL 1 glass"), () => send("other", "RELEASE 4 West"))
    })

    board = outline(send("cook", "BOARD"))
    if release.starts_with("OK") {
      expect recall.ends_with("\nOK 1 batch marked, 4 to call")
      expect board.starts_with("CALL #3 #10 #2 #4 DISCARD #11 SERVE")
    } else {
      expect release.starts_with("ERR discard:")
      expect board.starts_with("CALL #3 #10 #2 DISCARD #4 #11 SERVE")
    }
  })
}

test "food that's split or mixed just as its pot is recalled doesn't get away" {
  with_server(() => {
    send_all("cook", stew_and_rice)
    lines = ["SPLIT 11 5 20", "RECALL 1 glass", "MIX 4 8 AS stew"]
    replies = simulate(only: [], () => tasks.map(lines, line => send(line, line)))
    accepted = List
      .filled_by(14, at => at + 1)
      .filter(id => send("cook", "RELEASE {id} West").starts_with("OK"))
    expect accepted == if replies[2].starts_with("OK") { [] } else { [8] }
  })
}

test "when cooks confirm one call at once, only one of them succeeds" {
  with_server(() => {
    send_all("cook", stew_and_rice)
    expect send("cook", "RECALL 1 glass").ends_with("3 to call")
    replies = simulate(only: [], () => tasks.map_index(2, i => send("cook-{i}", "CALLED 3 told")))
    expect replies.map(reply => reply.first_bytes(5)).sorted() == ["ERR o", "OK #3"]
  })
}

test "when cooks take one carrier back at once, it's counted once" {
  with_server(() => {
    send_all("cook", three_carriers)
    replies = simulate(only: [], () => tasks.map_index(2, i => send("cook-{i}", "RETURN 2 closed")))
    expect replies.map(reply => reply.first_bytes(5)).sorted() == ["ERR o", "OK #2"]
    expect send("cook", "BOARD").ends_with("\nOK 2 batches on hand, 80 portions")
  })
}

test "a carrier that comes back just as its pot is recalled doesn't go out again" {
  with_server(() => {
    send_all("cook", three_carriers)
    lines = ["RETURN 2 road closed", "RECALL 1 glass"]
    replies = simulate(only: [], () => tasks.map(lines, line => send(line, line)))
    expect send("cook", "RELEASE 2 West").starts_with("ERR discard:")
    calls = if replies[0].contains("marked") { "#2 #3" } else { "#3" }
    expect outline(send("cook", "BOARD")).starts_with("CALL {calls} DISCARD #2 #4 OK")
  })
}

// ## What outlasts a power cut

test "a confirmed batch survives a power cut, and one that couldn't be saved is refused" {
  with_server(() => {
    expect send("cook", "OPEN 5 soup").starts_with("OK #1 ")
    set_disk_fault(:full)
    expect send("cook", "OPEN 5 soup").starts_with("ERR unsaved")
    set_disk_fault(:ok)
    cut_power(clock_moves: 0s)
    expect send("later", "RESUME 0m").starts_with("OK")
    expect send("later", "OPEN 5 soup").starts_with("OK #2 ")
  })
}

// This runs many times, with a crash, a power cut or a disk fault at each write in turn.
test "whatever fails, a confirmed mark is kept" {
  with_server(() => {
    serve_a_pot()
    reply = simulate(() => send("cook", "DISCARD 1 glass"))
    cut_power(clock_moves: 0s)
    resume_if_asked("later")
    release = send("later", "RELEASE 1 north")
    if reply.starts_with("OK") { expect release.starts_with("ERR discard") }
    if reply.starts_with("ERR unsaved") { expect release.starts_with("OK") }
  })
}

// The restart loses all that wasn't saved, and the clock then says that the food has time left.
test "whatever fails, a batch that a report showed as marked is never released" {
  set_time_limit(120s)
  with_server(() => {
    serve_a_pot()
    wait(4h - 1s, jumps: 10)
    set_disk_fault(each(:ok, :full), optional: true)
    report = simulate(() => {
      wait(1s)
      send("cook", "SHOW 1")
    })

    power_loss()
    set_disk_fault(:ok)
    move_clock(-1h)
    start([])
    resume_if_asked("later")
    if report.contains("marked") {
      expect send("later", "RELEASE 1 north").starts_with("ERR discard")
    }
  })
}

test "whatever fails, a split happens whole or not at all, and a confirmed one is kept" {
  with_server(() => {
    serve_a_pot()
    reply = simulate(() => send("cook", "SPLIT 1 20 40"))
    resume_if_asked("later")
    accepted = ["1", "2", "3"].map(id => send("later", "RELEASE {id} north").starts_with("OK"))
    expect accepted == [false, true, true]
      or (accepted == [true, false, false] and not reply.contains("OK"))
  })
}

test "whatever fails, a confirmed RESUME is kept, and a refused one adds no time" {
  with_server(() => {
    serve_a_pot()
    cut_power(clock_moves: 0s)
    reply = simulate(() => send("cook-2", "RESUME 9h"))
    cut_power(clock_moves: 0s)
    release = send("later", "RELEASE 1 north")
    if reply.starts_with("OK") { expect release.starts_with("ERR discard:") }
    if reply.starts_with("ERR unsaved") { expect release.starts_with("ERR resume:") }
    expect release.starts_with("ERR")
  })
}

test "whatever fails, a recall happens whole or not at all, and a confirmed one is kept" {
  set_time_limit(120s)
  with_server(() => {
    serve_a_pot()
    send_all("cook", ["SPLIT 1 20 20 20", "RELEASE 2 north"])
    reply = simulate(() => send("cook", "RECALL 1 glass"))
    cut_power(clock_moves: 0s)
    board = outline(send("later", "BOARD"))
    is_whole = board == "CALL #2 DISCARD #3 #4 OK 2 batches on hand, 40 portions, 1 to call"
    expect is_whole or board == "WARNING SERVE #3 #4 OK 2 batches on hand, 40 portions"
    if reply.contains("OK") { expect is_whole }
    if reply.starts_with("ERR unsaved") { expect not is_whole }
  })
}

test "whatever fails, a return happens whole or not at all, and a confirmed one is kept" {
  set_time_limit(120s)
  with_server(() => {
    send_all("cook", three_carriers)
    reply = simulate(() => send("cook", "RETURN 2 road closed"))
    cut_power(clock_moves: 0s)
    board = outline(send("later", "BOARD"))
    is_back = board == "WARNING SERVE #2 #4 OK 2 batches on hand, 80 portions"
    expect is_back or board == "WARNING SERVE #4 OK 1 batch on hand, 40 portions"
    expect send("later", "HISTORY 2").contains("returned from North school") == is_back
    if reply.starts_with("OK") { expect is_back }
    if reply.starts_with("ERR unsaved") { expect not is_back }
  })
}

test "the shelters are still to call after a power cut, and don't keep a wait going" {
  with_server(() => {
    send_all("cook", stew_and_rice)
    send_all("cook", ["DISCARD 4 burnt", "DUMPED 4"])
    move_clock(5h)
    expect send("cook", "RECALL 1 people are ill").ends_with("\nOK 0 batches marked, 3 to call")
    expect send("cook", "SHOW 11").ends_with("as its serving time ran out")
    cut_power(clock_moves: 0s)
    expect outline(send("later", "BOARD"))
      == "CALL #3 #10 #2 DISCARD #11 #8 OK 2 batches on hand, 55 portions, 3 to call"
    expect send("later", "OPEN 5 rice").starts_with("OK")
  })
}

test "a return waits for RESUME, and survives a power cut" {
  with_server(() => {
    send_all("cook", three_carriers)
    cut_power(clock_moves: 0s)
    expect send("later", "RETURN 2 road closed").starts_with("ERR resume:")
    expect send("later", "RESUME 1h").starts_with("OK")

    // A few moments pass in a scene, and time left is rounded down.
    expect send("later", "RETURN 2 road closed")
      == "OK #2 bean stew, 40 portions: serving, 90C, 2h59m left (serving time)"
    cut_power(clock_moves: 0s)
    expect send("last", "BOARD").ends_with("\nOK 2 batches on hand, 80 portions")
  })
}

// ## A disk that's full, failing or hung

test "the server doesn't start on a disk that fails its syncs" {
  with_server(() => {
    serve_a_pot()
    power_loss()
    set_disk_fault(:error)
    expect run_command("--listen 127.0.0.1:8090 --rules rules.json").exit_code == 1
  })
}

test "reports go on, and show what has run out of time, while nothing can be saved" {
  with_server(() => {
    expect send("cook", "OPEN 5 soup").starts_with("OK")
    set_disk_fault(:full)
    wait(5h)
    expect send("cook", "SHOW 1").ends_with("DISCARD, as its cooking time ran out")
  })
}

test "a report calls a batch marked only once the mark is saved" {
  with_server(() => {
    serve_a_pot()
    set_disk_fault(:full)
    wait(5h)
    expect send("cook", "BOARD").lines() == [
      "DISCARD, and then type DUMPED",
      "  #1 stew, 60 portions: due for DISCARD, as its serving time ran out",
      "OK 1 batch on hand, 60 portions",
    ]
    expect not send("cook", "HISTORY 1").contains("marked")

    set_disk_fault(:ok)
    expect scenarios.becomes_true(1m, () => send("cook", "SHOW 1").contains("marked for DISCARD"))
  })
}

test "the board is shown while a save hangs" {
  with_server(() => {
    serve_a_pot()
    set_disk_fault(:slow(1h))
    move_clock(5h)
    expect send("cook", "BOARD").contains("#1 stew, 60 portions: due for DISCARD")
  })
}

test "the board is shown after a restart on a full disk" {
  with_server(() => {
    serve_a_pot()
    power_loss()
    set_disk_fault(:full)
    wait(5h)
    start([])
    expect send("later", "BOARD").contains("#1 stew, 60 portions: due for DISCARD")
  })
}

test "however the disk fails, each report is right, and no food is released late" {
  // The data can't be opened at all on a disk that hangs or fails its syncs.
  (fault, restarts): (scenarios.DiskFault, Bool) =
    each((:full, false), (:full, true), (:error, false), (:slow(1h), false))
  (age, standing, release) =
    each((1h + 10m, "serving, 90C, 2h4", "OK"), (5h, "due for DISCARD", "ERR discard"))

  with_server(() => {
    serve_a_pot()
    if restarts { power_loss() }
    set_disk_fault(fault)
    move_clock(age)
    if restarts { start([]) }
    wait(15s)  // The server tries to save its time.
    expect write_bytes("later", "", 1s).bytes() == greeting
    for line in ["BOARD", "SHOW 1", "HISTORY 1"] {
      expect send("later", line).contains("#1 stew, 60 portions: {standing}")
    }

    for line in ["RULES", "HELP"] { expect send("later", line).ends_with("\nOK") }

    set_disk_fault(:ok)
    wait(1m)
    if restarts { resume_if_asked("later") }
    expect send("later", "RELEASE 1 north").starts_with(release)
  })
}

test "food that was reported as out of time isn't released, though nothing could be saved" {
  with_server(() => {
    serve_a_pot()
    set_disk_fault(:full)
    wait(5h)
    expect send("cook", "SHOW 1").ends_with("DISCARD, as its serving time ran out")
    move_clock(-3h)
    expect send("cook", "SHOW 1").ends_with("DISCARD, as its serving time ran out")
    set_disk_fault(:ok)
    wait(1m)
    expect send("cook", "RELEASE 1 north").starts_with("ERR discard")
  })
}

// ## The clock

test "a batch is marked when its time runs out, though nobody is connected" {
  with_server(() => {
    serve_a_pot()
    wait(4h + 1m)
    move_clock(-3h)
    cut_power(clock_moves: 0s)
    expect send("later", "RELEASE 1 north").starts_with("ERR discard")
  })
}

test "a recall shows the marks of food that has only just run out of time" {
  with_server(() => {
    send_all("cook", stew_and_rice)
    move_clock(4h)
    expect send("cook", "RECALL 1 glass").count("marked for DISCARD, as its serving time") == 2
  })
}

test "time passes while the server is off" {
  with_server(() => {
    serve_a_pot()
    power_loss()
    wait(4h)
    start([])
    expect send("later", "RELEASE 1 north").starts_with("ERR discard")
  })
}

test "setting the clock back neither adds time nor stops it" {
  with_server(() => {
    serve_a_pot()
    wait(1h + 30s)
    move_clock(-24h)
    wait(1m)
    expect send("cook", "SHOW 1").ends_with("2h58m left (serving time)")
    wait(3h)
    expect send("cook", "RELEASE 1 north").starts_with("ERR discard")
  })
}

test "a step isn't judged at an earlier time than a report has shown" {
  with_server(() => {
    serve_a_pot()
    move_clock(3h + 30s)
    expect send("cook", "SHOW 1").ends_with("59m left (serving time)")
    move_clock(-3h)
    expect send("cook", "RELEASE 1 north").ends_with("north, 59m left (serving time)")
  })
}

test "no time is lost when the clock is set back while nothing can be saved" {
  with_server(() => {
    serve_a_pot()
    set_disk_fault(:full)
    wait(1h + 30s)
    move_clock(-24h)
    wait(1h)
    set_disk_fault(:ok)
    wait(1m)
    cut_power(clock_moves: 0s)
    expect send("later", "SHOW 1").ends_with("1h58m left (serving time)")
  })
}

test "a machine that starts in the 1970s each day can always open usable food" {
  set_time_limit(120s)
  is_dumped = each(true, false)
  with_server(() => {
    for day in 1..=400 {
      cook = "cook-{day}"
      cut_power(clock_moves: -55 * 365 * 24h)
      move_clock(55 * 365 * 24h + 24h)
      expect send(cook, "OPEN 5 soup")
        == "OK #{day} soup, 5 portions: cooking, 4h00m left (cooking time)"
      if day == 400 { break }
      if is_dumped { send_all(cook, ["DISCARD {day} cold", "DUMPED {day}"]) }
    }

    if not is_dumped {
      expect send("last", "SHOW 399").contains("marked for DISCARD")
    }

    wait(3h + 59m)
    expect send("last", "SHOW 400").contains(": cooking,")
    wait(1m)
    expect send("last", "SHOW 400").ends_with("marked for DISCARD, as its cooking time ran out")
  })
}

// ## The wait for RESUME

test "food that stood all night isn't released, though the clock stood still too" {
  with_server(() => {
    serve_a_pot()
    cut_power(clock_moves: 0s)
    for line in ["RELEASE 1 north", "OPEN 5 rice"] {
      expect send("later", line)
        == "ERR resume: type RESUME and how long ago the server stopped, as in RESUME 9h05m"
    }

    expect send("later", "BOARD").starts_with("  WARNING: these times may be too long")
    expect send("later", "RESUME 9").starts_with("ERR value:")
    expect send("later", "RESUME 9h") == "OK 9h00m counted since the server stopped, 1 batch marked"
    expect send("later", "RELEASE 1 north").starts_with("ERR discard:")
    history = send("later", "HISTORY 1")
    expect history.lines()[3].ends_with("#1 a cook said that the server stopped 9h00m ago")
    expect history.lines()[4].ends_with("#1 marked for DISCARD, as its serving time ran out")
    expect send("later", "OPEN 5 rice")
      == "OK #2 rice, 5 portions: cooking, 4h00m left (cooking time)"
  })
}

test "RESUME counts the larger of the cook's figure and the clock's, and only once" {
  (figure, counted, left) = each(("90m", "1h30m", "2h29m"), ("0m", "1h00m", "2h59m"))
  with_server(() => {
    serve_a_pot()
    cut_power(clock_moves: 1h)
    expect send("later", "RESUME {figure}")
      == "OK {counted} counted since the server stopped, 0 batches marked"
    standing = "OK #1 stew, 60 portions: serving, 90C, {left} left (serving time)"
    expect send("later", "SHOW 1") == standing
    expect send("later", "RESUME 90m") == "ERR order: the server isn't waiting for RESUME"
    expect send("later", "SHOW 1") == standing
    expect send("later", "RELEASE 1 north").starts_with("OK")
  })
}

test "after a start during a wait, RESUME counts from the first stop" {
  with_server(() => {
    serve_a_pot()
    cut_power(clock_moves: 0s)
    wait(30m)
    cut_power(clock_moves: 0s)
    expect send("second", "RELEASE 1 north").starts_with("ERR resume:")
    expect send("second", "RESUME 2h").starts_with("OK 2h00m counted")
    expect send("second", "SHOW 1").ends_with("1h59m left (serving time)")

    cut_power(clock_moves: 0s)
    expect send("third", "RELEASE 1 north").starts_with("ERR resume:")
    expect send("third", "RESUME 1h").starts_with("OK 1h00m counted")
    expect send("third", "SHOW 1").ends_with(" 59m left (serving time)")
  })
}

test "the server starts on a clock that's a day behind, and RESUME ages the readings" {
  with_server(() => {
    serve_a_pot()
    send_all("cook", ["OPEN 20 rice", "TEMP 2 80"])
    cut_power(clock_moves: -24h)
    expect send("later", "SHOW 1").ends_with("3h59m left (serving time)")
    send_all("later", ["DISCARD 1 glass", "DUMPED 1"])
    expect send("later", "TEMP 2 80").starts_with("ERR resume:")
    expect send("later", "RESUME 20m").starts_with("OK 20m counted")
    expect send("later", "STAGE 2 hot").starts_with("ERR check:")
  })
}

test "after RESUME, time runs on from the cook's figure, whatever the clock and the disk do" {
  with_server(() => {
    serve_a_pot()
    cut_power(clock_moves: 0s)
    expect send("later", "RESUME 3h").starts_with("OK")
    set_disk_fault(:full)
    move_clock(-24h)
    wait(30m)
    expect send("later", "SHOW 1").ends_with(" 29m left (serving time)")
    wait(30m)
    set_disk_fault(:ok)
    wait(1m)
    expect send("later", "RELEASE 1 north").starts_with("ERR discard:")
  })
}

test "the server waits though its start couldn't be saved, until a RESUME has been" {
  with_server(() => {
    serve_a_pot()
    power_loss()
    set_disk_fault(:full)
    start([])
    board = send("later", "BOARD")
    expect board.starts_with("  WARNING: these times may be too long") and board.contains("#1 stew")
    expect send("later", "RELEASE 1 north").starts_with("ERR resume:")
    expect send("later", "RESUME 0m").starts_with("ERR unsaved:")
    set_disk_fault(:ok)
    expect send("later", "RELEASE 1 north").starts_with("ERR resume:")
    wait(1m)
    expect send("later", "RELEASE 1 north").starts_with("ERR resume:")
    expect send("later", "RESUME 0m").starts_with("OK")
    expect send("later", "RELEASE 1 north").starts_with("OK")
  })
}

test "a recall and a call are saved during a wait, once the disk has room" {
  with_server(() => {
    send_all("cook", stew_and_rice)
    cut_power(clock_moves: 0s)
    expect send("later", "TRACE 1").starts_with("  WARNING: these times may be too long")
    set_disk_fault(:full)
    expect send("later", "RECALL 1 glass").starts_with("ERR unsaved:")
    expect outline(send("later", "BOARD"))
      == "WARNING SERVE #4 #11 #8 OK 3 batches on hand, 85 portions"

    set_disk_fault(:ok)
    expect send("later", "RECALL 1 glass").ends_with("\nOK 2 batches marked, 3 to call")
    expect send("later", "CALLED 2 they binned it").starts_with("OK")
    expect send("later", "RELEASE 8 West").starts_with("ERR resume:")
    cut_power(clock_moves: 0s)
    expect outline(send("last", "BOARD"))
      == "WARNING CALL #3 #10 DISCARD #4 #11 SERVE #8 OK 3 batches on hand, 85 portions, 2 to call"
  })
}

test "a restart with all of the food on the road waits for RESUME, and costs none of it" {
  with_server(() => {
    send_all("cook", three_carriers + ["RELEASE 4 West"])
    cut_power(clock_moves: 0s)
    for line in ["BOARD", "SHOW 2", "TRACE 1"] {
      expect send("later", line).starts_with("  WARNING: these times may be too long")
    }

    for line in ["OPEN 20 rice", "RETURN 2 road closed"] {
      expect send("later", line).starts_with("ERR resume:")
    }

    send_all("later", ["RESUME 30m", "OPEN 20 rice"])

    // A few moments pass in a scene, and time left is rounded down.
    expect send("later", "RETURN 2 road closed")
      == "OK #2 bean stew, 40 portions: serving, 90C, 3h29m left (serving time)"
  })
}

test "the wait goes on for the carriers once the last batch on hand is discarded" {
  with_server(() => {
    send_all("cook", three_carriers)
    cut_power(clock_moves: 0s)
    send_all("later", ["DISCARD 4 burnt"])
    expect send("later", "OPEN 20 rice").starts_with("ERR resume:")
    send_all("later", ["RESUME 9h"])
    expect send("later", "SHOW 2")
      == "OK #2 bean stew, 40 portions: released to North school, and its serving time has run out"
  })
}

test "a carrier ages through a stop, though nothing was on hand and the clock failed" {
  clock_moves = each(0s, -24h)
  (figure, release) = each(("1h", "West, 59m left (serving time)"), ("2h", "serving time ran out"))
  with_server(() => {
    serve_a_pot()
    expect send("cook", "RELEASE 1 north").starts_with("OK")
    wait(2h + 30s)
    cut_power(clock_moves)
    expect send("later", "RETURN 1 road closed").starts_with("ERR resume:")
    cut_power(clock_moves: 0s)
    expect send("last", "RETURN 1 road closed").starts_with("ERR resume:")
    expect send("last", "RESUME {figure}").starts_with("OK")
    expect send("last", "RETURN 1 road closed").starts_with("OK")
    expect send("last", "RELEASE 1 West").ends_with(release)
  })
}

test "there's no wait if all of the food ran out of time while the server was off" {
  with_server(() => {
    serve_a_pot()
    cut_power(clock_moves: 5h)
    expect send("later", "RELEASE 1 north").starts_with("ERR discard:")
    expect send("later", "RESUME 5h").starts_with("ERR order:")
    expect send("later", "OPEN 5 rice").starts_with("OK")
  })
}

test "there's no wait for carriers whose time has run out" {
  with_server(() => {
    send_all("cook", three_carriers)
    cut_power(clock_moves: 4h)
    expect send("later", "OPEN 20 rice").starts_with("OK #5 ")
  })
}

// What the machine's clock does while it's off.
type ClockHabit = keeps_time | stands_still | loses_a_day

// A number of stretches of 25 minutes, so that no total comes near the limit of 4 hours.
type Stretches = Int where 0 <= it <= 5

data Outage {
  off: Stretches,
  clock: ClockHabit,
  is_disk_full: Bool,  // From the start until just before the cook answers, or the next cut.
  unanswered: Stretches,
  does_cook_answer: Bool,
}

type Outages = List<Outage> where it.size <= 4

test "however the power and the clock fail, food goes out just if its true age is known and good" (
  outages: Outages,
) {
  set_time_limit(120s)
  with_server(() => {
    serve_a_pot()
    send_all("cook", ["SPLIT 1 15 15 15 15"])
    var age = 0m, untold = 0m
    for at, outage in outages {
      (cook, release) = ("cook-{at}", "RELEASE {at + 2} north")
      power_loss()
      match outage.clock {
        :keeps_time => move_clock(outage.off * 25m)
        :stands_still => {}
        :loses_a_day => move_clock(-24h)
      }

      set_disk_fault(if outage.is_disk_full { :full } else { :ok }, optional: true)
      start([])
      wait(outage.unanswered * 25m, jumps: 2)
      age += (outage.off + outage.unanswered) * 25m
      untold += (outage.off + outage.unanswered) * 25m
      expect send(cook, release).starts_with("ERR")
      if not outage.does_cook_answer { continue }

      set_disk_fault(:ok, optional: true)
      wait(1m)  // The store takes a little while to try the disk again.
      age += 1m
      _ = send(cook, "RESUME {untold / 1m + 1}m")
      untold = 0m
      expect send(cook, release).starts_with(if age < 4h { "OK" } else { "ERR discard" })
    }
  })
}

// ## Changed rules

const rejected = "marked for DISCARD, as it doesn't meet the changed rules"

// The stew was cooked to 80C. #2 and #3 have gone out, and #4 is left on hand.
const stew_sent_out: List<Str> = [
  "OPEN 120 bean stew",
  "TEMP 1 80",
  "STAGE 1 serving",
  "SPLIT 1 40 40 40",
  "RELEASE 2 North",
  "RELEASE 3 South",
]

test "the server doesn't start with other rules unless it can save them" {
  with_server(() => {
    serve_a_pot()
    kill()
    write_file("rules.json", rules_serving_for(60))
    set_disk_fault(:full)
    expect run_command("--listen 127.0.0.1:8090 --rules rules.json").exit_code == 1
  })
}

test "looser rules apply to food on hand, but not to what ran out of time under the old ones" {
  with_server(() => {
    expect send("cook", "OPEN 5 soup").starts_with("OK")
    wait(2h)
    expect send("cook", "OPEN 5 rice").starts_with("OK")
    looser = samples.rules_file.replace(`"within_minutes": 240`, `"within_minutes": 600`)
    restart_with_rules(looser, downtime: 3h)
    expect send("later", "SHOW 1").ends_with("DISCARD, as its cooking time ran out")
    expect send("later", "SHOW 2").ends_with("6h59m left (cooking time)")
  })
}

test "looser rules don't revive a carrier that ran out of time while it was away" {
  with_server(() => {
    send_all("cook", three_carriers)
    move_clock(5h)
    expect send("cook", "OPEN 20 rice").starts_with("OK")
    restart_with_rules(rules_serving_for(480))
    expect send("later", "RESUME 0m").starts_with("OK")
    expect send("later", "RETURN 2 road closed")
      == "OK #2 bean stew, 40 portions: marked for DISCARD, as its serving time ran out"
  })
}

test "correcting the cooking temperature marks undercooked food for good" {
  with_server(() => {
    restart_with_rules(rules_reaching("cooking", 60))
    send_all("cook", ["OPEN 40 chicken", "TEMP 1 60", "STAGE 1 hot", "TEMP 1 90"])
    send_all("cook", ["OPEN 40 stew", "TEMP 2 74", "STAGE 2 hot"])
    restart_with_rules(samples.rules_file)
    expect send("later", "SHOW 1").ends_with("OK #1 chicken, 40 portions: {rejected}")
    expect send("later", "HISTORY 1").contains("UTC #1 {rejected}\n")
    expect send("later", "SHOW 2").contains(": hot, 74C,")
    send_all("later", ["RESUME 0m"])
    expect send("later", "STAGE 1 serving").starts_with("ERR discard:")
    send_all("later", ["STAGE 2 serving", "RELEASE 2 North"])
    restart_with_rules(rules_reaching("cooking", 60))
    expect send("last", "SHOW 1").ends_with(rejected)
  })
}

test "corrected rules reach undercooked food in a mixture, and in a carrier that comes back" {
  with_server(() => {
    restart_with_rules(rules_reaching("cooking", 60))
    send_all("cook", ["OPEN 40 chicken", "TEMP 1 60", "STAGE 1 serving", "SPLIT 1 20 20"])
    send_all("cook", ["RELEASE 2 North", "OPEN 20 rice", "TEMP 4 60", "TEMP 4 90"])
    send_all("cook", ["STAGE 4 serving", "SPLIT 4 10 10", "MIX 3 5 AS both"])
    restart_with_rules(samples.rules_file)
    send_all("later", ["RESUME 0m"])
    expect send("later", "SHOW 7").ends_with(rejected)
    expect send("later", "SHOW 6").contains(": serving, 90C,")
    expect send("later", "SHOW 2").contains(": released to North,")
    expect send("later", "RETURN 2 road closed") == "OK #2 chicken, 20 portions: {rejected}"
  })
}

test "corrected rules mark food that was held too warm, or cooled too often" {
  with_server(() => {
    restart_with_rules(
      samples.rules_file
        .replace(`"at_most_celsius": 5`, `"at_most_celsius": 8`)
        .replace(`"max_coolings": 1`, `"max_coolings": 2`)
    )
    for _ in 0..3 { send_all("cook", ["OPEN 9 rice"]) }
    send_all("cook", ["TEMP 1 90", "STAGE 1 cooling", "TEMP 1 4", "STAGE 1 cold"])
    send_all("cook", ["TEMP 2 90", "STAGE 2 cooling", "TEMP 2 4", "STAGE 2 cold"])
    send_all("cook", ["TEMP 3 90", "STAGE 3 cooling", "TEMP 3 4", "STAGE 3 cold"])
    send_all("cook", ["TEMP 1 8", "TEMP 1 4", "TEMP 2 5", "STAGE 3 reheating"])
    send_all("cook", ["TEMP 3 90", "STAGE 3 cooling", "TEMP 3 4", "STAGE 3 cold"])
    restart_with_rules(samples.rules_file)
    for id in [1, 3] { expect send("later", "SHOW {id}").ends_with(rejected) }
    expect send("later", "SHOW 2").contains(": cold, 5C,")
  })
}

test "corrected rules judge the readings that food was held hot on, and not the one that ended it" {
  with_server(() => {
    send_all("cook", ["OPEN 9 rice", "TEMP 1 90", "STAGE 1 hot", "TEMP 1 50"])
    send_all("cook", ["OPEN 9 dal", "TEMP 2 90", "STAGE 2 hot", "TEMP 2 60", "TEMP 2 50"])
    restart_with_rules(
      samples.rules_file.replace(`"at_least_celsius": 57`, `"at_least_celsius": 63`)
    )
    send_all("later", ["RESUME 0m"])
    expect send("later", "SHOW 2").ends_with(rejected)
    expect send("later", "RELEASE 1 North").starts_with("OK")
  })
}

test "a corrected reheating rule rejects food that has moved on, and not food that's still heating" {
  with_server(() => {
    send_all("cook", ["OPEN 9 rice", "TEMP 1 90", "STAGE 1 cooling", "TEMP 1 4", "STAGE 1 cold"])
    send_all("cook", ["SPLIT 1 4 5", "STAGE 2 reheating", "STAGE 3 reheating"])
    send_all("cook", ["TEMP 2 75", "TEMP 3 75", "STAGE 2 serving"])
    restart_with_rules(rules_reaching("reheating", 82))
    send_all("later", ["RESUME 0m"])
    expect send("later", "SHOW 2").ends_with(rejected)
    expect send("later", "STAGE 3 serving") == "ERR temperature: it has to be 82C or above first"
    send_all("later", ["TEMP 3 82", "STAGE 3 serving", "RELEASE 3 North"])
  })
}

test "food that new rules reject and leave no time is marked as rejected, unless it comes back" {
  with_server(() => {
    send_all("cook", stew_sent_out)
    restart_with_rules(samples.rules_file)
    send_all("later", ["RESUME 2h"])
    restart_with_rules(
      rules_reaching("cooking", 82).replace(`"max_minutes": 240`, `"max_minutes": 60`)
    )
    send_all("last", ["RESUME 0m"])
    expect send("last", "SHOW 4").ends_with(rejected)
    expect send("last", "RETURN 2 road closed")
      .ends_with("marked for DISCARD, as its serving time ran out")
  })
}

test "corrected rules raise no call for a carrier that they reject, but a recall does" {
  with_server(() => {
    send_all("cook", stew_sent_out)
    restart_with_rules(rules_reaching("cooking", 82))
    send_all("later", ["RESUME 0m"])
    expect outline(send("later", "BOARD")) == "DISCARD #4 OK 1 batch on hand, 40 portions"
    expect send("later", "RECALL 1 undercooked").ends_with("\nOK 0 batches marked, 2 to call")
    expect send("later", "RETURN 2 sent back")
      == "OK #2 bean stew, 40 portions: marked for DISCARD,"
        + ` as a cook recalled #1 and said "undercooked", and North is still to be told`
  })
}

test "a dumped carrier keeps its call through a restart, and new rules reject one that came back" {
  with_server(() => {
    send_all("cook", stew_sent_out + ["RECALL 2 glass", "RETURN 2 sent back", "DUMPED 2"])
    history = send("cook", "HISTORY 2")
    restart_with_rules(samples.rules_file)
    (warning, rest) = send("later", "HISTORY 2").cut('\n')
    expect warning.starts_with("  WARNING:") and rest == history
    expect send("later", "RETURN 3 road closed").starts_with("ERR resume:")
    send_all("later", ["RESUME 1h", "RETURN 3 road closed"])
    expect send("later", "BOARD").ends_with("\nOK 2 batches on hand, 80 portions, 1 to call")
    expect send("later", "CALLED 2 told")
      == "OK #2 bean stew, 40 portions: thrown out,"
        + ` as a cook recalled #2 and said "glass", and North was told`
    restart_with_rules(rules_reaching("cooking", 82))
    expect send("last", "SHOW 3").ends_with(rejected)
  })
}
