// These tests run the real main on a simulated network, disk and clock.
import tasks
import server/scenarios {
  checkpoint, close, power_loss, send_sigterm, set_disk_fault, start, wait, write_bytes,
}
import ./helpers { Caller, lines_to_sightings }

with scenarios

fn with_server(scenario: fn()) {
  scenarios.run(main, settings: ["--listen", "127.0.0.1:8090"], scenario)
}

// Sends text on the named connection, which stays open, and returns what comes back.
fn send(caller: Str, text: Str) -> Text { write_bytes(caller, text, 10s).bytes().utf8_lossy() }

// Connects, and has each of these lines accepted.
fn call(caller: Str, lines: [Str]) {
  expect send(caller, "").starts_with("OK Wildlife flight count debrief.\n? start ")
  send_all(caller, lines)
}

fn send_all(caller: Str, lines: [Str]) {
  for line in lines { expect send(caller, "{line}\n").starts_with("OK ") }
}

test "a block is shared by callers, and survives a power failure" {
  with_server(() => {
    call("asha", ["NEW  Seronera\r"])
    power_loss()
    start([])
    call("juma", ["use seronera"])
    expect send("juma", "blocks\n").starts_with("OK 1 block.\n  seronera open\n? zone ")
    expect send("juma", "use mara\n").starts_with("ERR missing There's no block mara.\n? zone ")
    expect send("juma", "quit\n") == "BYE Safe flying.\n"
  })
}

test "a stranger's first line ends the call, but a caller's typing slip doesn't" {
  with_server(() => {
    reply = write_bytes("stranger", "EHLO there\nnew seronera\n", 1s)
    expect reply.bytes().ends_with("BYE Begin with new NAME, use NAME, blocks or help.\n")
    expect reply.is_closed()

    call("asha", ["help"])
    expect send("asha", "blokcs\n").starts_with("ERR unknown ")
    expect send("asha", "\n").starts_with("? start ")
    expect send("asha", "blocks\n").starts_with("OK 0 blocks.\n")
    expect send("asha", "x".repeat(5_000)) == "BYE That line is too long.\n"
  })
}

test "of two callers who start the same block at once, one is refused" {
  with_server(() => {
    for i in 0..2 { call("caller-{i}", []) }
    replies = simulate(only: [], () => tasks.map_index(2, i => send("caller-{i}", "new mara\n")))
    expect replies.count(reply => reply.starts_with("OK ")) == 1
    expect replies.count(reply => reply.starts_with("ERR conflict ")) == 1
  })
}

test "a caller may pause for a long time, and doesn't hold up a shutdown" {
  with_server(() => {
    call("asha", ["new seronera"])
    wait(20m, jumps: 10)
    expect send("asha", "blocks\n").starts_with("OK 1 block.\n")

    since = checkpoint()
    send_sigterm()
    expect since.exit_codes() == [0]
    expect checkpoint().at - since.at < 1000
    expect send("asha", "") == "BYE The server is stopping. What was confirmed is saved.\n"
  })
}

test "a caller who is silent for 30 minutes is told so, and loses nothing" {
  with_server(() => {
    call("asha", ["new seronera"])
    wait(29m, jumps: 10)
    expect send("asha", "") == ""
    wait(2m, jumps: 10)
    expect send("asha", "") == "BYE You've been silent for too long. What was confirmed is saved.\n"
    call("later", ["use seronera"])
  })
}

test "a line with no ending isn't taken, and ends the call after five minutes" {
  with_server(() => {
    call("asha", [])
    expect send("asha", "new z") == ""
    wait(4m, jumps: 10)
    expect send("asha", "") == ""
    wait(1m, jumps: 10)
    expect send("asha", "") == "BYE You've been silent for too long. What was confirmed is saved.\n"

    call("later", [])
    expect send("later", "use z\n").starts_with("ERR missing There's no block z.\n")
  })
}

test "of two callers who begin the same strip at once, one is refused" {
  with_server(() => {
    call("chief", ["new mara", "zone plains 800", "flight am 300 asha 200 juma 200"])
    for i in 0..2 { call("caller-{i}", ["use mara", "strip 1"]) }
    replies =
      simulate(only: [], () => tasks.map_index(2, i => send("caller-{i}", "plains am 10 3:20\n")))
    expect replies.count(reply => reply.starts_with("OK ")) == 1
    expect replies.count(reply => reply.starts_with("ERR conflict ")) == 1
  })
}

test "two observers can enter their sides of one strip at once" {
  with_server(() => {
    call("left", ["new mara", "zone plains 800", "flight am 300 asha 200 juma 200"])
    send_all("left", ["strip 1", "plains am 10 3:20", "300", "done"])
    call("right", ["use mara", "fix strip 1", "done", "done", "done"])
    replies = simulate(
      only: [],
      () => tasks.map(["left", "right"], side => send(side, "{side} 0:10 topi 3\n")),
    )
    expect replies.count(reply => reply.starts_with("OK Noted sighting 1: ")) == 1
    expect replies.count(reply => reply.starts_with("OK Noted sighting 2: ")) == 1

    sign_offs =
      simulate(only: [], () => tasks.map(["left", "right"], side => send(side, "done {side}\n")))
    expect sign_offs.count(reply => reply.starts_with("OK Signed off. ")) == 1
    expect sign_offs.count(reply => reply.contains(" 2 sightings.")) == 1
  })
}

test "a caller whose strip was dropped can't add to a new one of that name, or finish it" {
  with_server(() => {
    call("asha", [
      "new mara",
      "zone plains 800",
      "zone woods 10",
      "flight am 300 asha 200 juma 200",
    ])
    send_all("asha", ["strip 1", "plains am 10 3:20", "300", "done"])
    call("neema", ["use mara", "drop strip 1", "strip 1", "woods am 5 2:00", "300"])

    expect send("asha", "left 0:10 zebra 9\n").starts_with("ERR missing ")
    expect send("asha", "done\n").starts_with("ERR missing ")
    expect send("neema", "show\n").starts_with("OK Here is strip 1: zone woods, unfinished.")
    send_all("neema", ["done"])
    expect send("neema", "done\n").contains(" 0 sightings.")
    send_all("asha", ["leave", "fix strip 1", "done", "done", "done", "left 0:10 zebra 9", "done"])
  })
}

test "a sighting that races a close is either in the block or refused" {
  with_server(() => {
    call("chief", ["new mara", "zone plains 800", "flight am 300 asha 200 juma 200"])
    send_all("chief", ["strip 1", "plains am 10 3:20", "300", "done", "done"])
    call("asha", ["use mara", "fix strip 1", "done", "done", "done"])
    (closing, sighting) = simulate(
      only: [],
      () => tasks.all(() => send("chief", "close\n"), () => send("asha", "left 0:10 topi 3\n")),
    )
    close_won = closing.contains("No animals were seen.") and sighting.starts_with("ERR closed ")
    sighting_won = sighting.starts_with("OK ") and closing.starts_with("ERR conflict Finish ")
    expect close_won or sighting_won
  })
}

test "a close that races a reopen still gets its report" {
  with_server(() => {
    call("chief", ["new mara", "zone plains 800"])
    call("asha", ["use mara"])
    (closing, reopening) = simulate(
      only: [],
      () => tasks.all(() => send("chief", "close\n"), () => send("asha", "reopen\n")),
    )
    expect closing.starts_with("OK Block mara is closed.\n  zone plains: 0 strips ")
    expect reopening.starts_with("OK Block mara is open.\n")
  })
}

// ## Censuses

// What `count_block` sends, for a caller on the network.
fn lines_to_count(block: Str, counts: [Int]) -> List<Text> {
  var rehearsal = Caller {}
  rehearsal.count_block(block, counts)
  rehearsal.entered
}

test "of a census and a block that take the same name at once, one is refused" {
  with_server(() => {
    call("chief", ["new mara"])
    call("asha", [])
    (census, block) = simulate(
      only: [],
      () => tasks.all(() => send("asha", "census wet mara\n"), () => send("chief", "new wet\n")),
    )
    expect [census, block].count(reply => reply.starts_with("OK ")) == 1
    expect [census, block].count(reply => reply.starts_with("ERR conflict ")) == 1
  })
}

test "a call may begin with a census, whose total is the same after a power failure" {
  with_server(() => {
    call("chief", lines_to_count("n26", [4, 5, 6, 5, 5]) + lines_to_count("s26", [4, 4, 3, 3, 3]))
    call("asha", [])
    expect send("asha", "census y26 n26 s26\n").starts_with("OK Census y26: n26 s26.\n? start ")
    total = send("asha", "total y26\n")
    expect total.contains("gnu: about 8400, ")

    power_loss()
    start([])
    call("later", [])
    expect send("later", "total y26\n") == total
  })
}

// Once the changes begin, the two blocks are never closed at the same time.
test "a total that races changes to its blocks has them as they stood at one moment" {
  with_server(() => {
    call("asha", lines_to_count("a", [1]) + lines_to_count("b", [1]) + ["census both a b"])
    for name in ["juma", "neema"] { call(name, []) }
    changes = "use a\nreopen\nfix zone plains 72\nuse b\nreopen\nuse a\nclose\n"
    (_, first, second) = simulate(
      only: [],
      () => tasks.all(
        () => send("asha", changes),
        () => send("juma", "total both\n"),
        () => send("neema", "total both\n"),
      ),
    )
    for reply in [first, second] {
      expect reply.starts_with("ERR open ") or reply.contains("gnu: about 2000, ")
    }
  })
}

test "a whole still follows its fixed part after a power failure, and keeps it from being dropped" {
  with_server(() => {
    call("chief", lines_to_count("n1", [8, 10, 12, 9, 11]) + lines_to_count("s1", [4, 6, 5, 7, 3]))
    send_all("chief", lines_to_count("m1", [4, 5, 6, 5, 5]) + lines_to_count("k1", [2, 4, 3, 3, 3]))
    call("asha", ["census park n1 s1", "census reserve m1", "census eco park reserve"])
    send_all("chief", ["fix census reserve m1 k1"])
    total = send("asha", "total eco\n")
    expect total.starts_with("OK Total of eco: 4 blocks, covering 2880 km2.\n")
    expect total.contains("gnu: about 23000, 95% range 20153 to 26305, 7.986 per km2\n")

    power_loss()
    start([])
    call("later", [])
    expect send("later", "total eco\n") == total
    expect send("later", "drop census reserve\n").starts_with("ERR conflict ")
    send_all("later", ["fix census reserve m1"])
    expect send("later", "total eco\n").contains("gnu: about 20000, 95% range 17292 to 23132, ")
  })
}

test "of two changes to censuses that are sent at once and can't both stand, one is refused" {
  lines: List<Text> = each(
    ["drop census other", "census top other"],
    ["fix census other park", "census top other"],
    ["fix census park a c", "fix census reserve b c"],
  )
  with_server(() => {
    call("chief", ["new a", "new b", "new c", "census other c"])
    send_all("chief", ["census park a", "census reserve b", "census eco park reserve"])
    for i in 0..2 { call("caller-{i}", []) }
    replies = simulate(only: [], () => tasks.map_index(2, i => send("caller-{i}", "{lines[i]}\n")))
    expect replies.count(reply => reply.starts_with("OK ")) == 1
    expect replies.count(reply => reply.starts_with("ERR ")) == 1
  })
}

test "a total that races a block's move between two parts never has it twice" {
  with_server(() => {
    call("asha", lines_to_count("a", [1]) + lines_to_count("b", [2]) + lines_to_count("c", [4]))
    send_all("asha", ["census park a c", "census reserve b", "census eco park reserve"])
    call("juma", [])
    (_, total) = simulate(
      only: [],
      () => tasks.all(
        () => send("asha", "fix census park a\nfix census reserve b c\n"),
        () => send("juma", "total eco\n"),
      ),
    )
    expect total.contains("gnu: about 7000, ") or total.contains("gnu: about 3000, ")
  })
}

// ## Signing off

const lines_to_rejoin: List<Text> = ["use mara", "fix strip 1", "done", "done", "done"]

// Asha and Juma are at the sightings of one strip, and each has entered one.
fn call_as_observers() {
  call("asha", lines_to_sightings + ["left 1:00 gnu 5"])
  call("juma", lines_to_rejoin + ["right 1:00 gnu 8"])
}

test "an observer who is cut off is waited for, even after a restart" {
  with_server(() => {
    call_as_observers()
    close("juma")
    expect send("asha", "done\n").starts_with(
      "ERR conflict Another call has changed the right side (juma), which isn't signed off."
        + " To sign off just the left: done left\n? sighting "
    )
    expect send("asha", "done left\n")
      .starts_with("OK Signed off. Strip 1 is awaiting the right side (juma).\n? block ")
    refusal = "ERR conflict Finish or drop these strips first: 1 (awaiting the right side)\n"
    expect send("asha", "close\n").starts_with(refusal)

    power_loss()
    start([])
    call("later", ["use mara"])
    expect send("later", "close\n").starts_with(refusal)
    send_all("later", lines_to_rejoin + ["right 2:00 gnu 5"])
    expect send("later", "done right\n").starts_with("OK Finished strip 1: ")
    expect send("later", "close\n").contains("gnu: about 2000, no error range\n")
  })
}

test "plain done finishes a strip whose other side is signed off" {
  with_server(() => {
    call_as_observers()
    expect send("asha", "done\n").starts_with("ERR conflict ")
    send_all("asha", ["done left"])
    expect send("juma", "done\n").starts_with("OK Finished strip 1: ")
    expect send("juma", "close\n").contains("gnu: about 1444, no error range\n")
  })
}

test "a sighting that races the other observer's plain done leaves its side awaited" {
  with_server(() => {
    call("asha", lines_to_sightings)
    call("juma", lines_to_rejoin)
    (done, sighting) = simulate(
      only: [],
      () => tasks.all(() => send("asha", "done\n"), () => send("juma", "right 1:00 gnu 8\n")),
    )
    expect sighting.starts_with("OK ")
    if not done.starts_with("OK Finished ") {
      expect done.starts_with("ERR conflict ")
      send_all("asha", ["done left"])
    }

    expect send("asha", "close\n").contains("first: 1 (awaiting the right side)\n")
  })
}

// ## Pasted lines

const lines_with_a_slip: List<Text> = ["left 1:00 gnu 5", "left 2:0o gnu 400", "done", "close"]

fn goodbye_after(line_number: Int) -> Text {
  "BYE Line {line_number} was refused, and nothing after it was taken.\n"
}

test "a mistyped sighting stops the lines that were pasted behind it" {
  pasted = lines_to_sightings + lines_with_a_slip + List.filled(each(0, 5_000), "drop strip 1")
  with_server(() => {
    call("asha", [])
    reply = write_bytes("asha", pasted.join("\n") + "\n", 10s)
    expect reply.bytes().ends_with(
      "\nERR invalid A time is minutes:seconds, from 0:00 to 360:00.\n" + goodbye_after(9)
    )
    expect reply.is_closed()

    call("later", [])
    expect send("later", "use mara\n").starts_with("OK Block mara is open.\n")
    listing = send("later", "show 1\n")
    expect listing.contains("unfinished") and listing.count("gnu") == 1
  })
}

test "a caller who waits for each reply can retype a sighting" {
  with_server(() => {
    call("asha", lines_to_sightings + ["left 1:00 gnu 5"])
    expect send("asha", "left 2:0o gnu 400\n").lines()[1].starts_with("? sighting ")
    send_all("asha", ["left 2:00 gnu 400", "done"])
    expect send("asha", "close\n").contains("gnu: about 45000, no error range\n")
  })
}

test "the lines behind a refused new don't go to the earlier block" {
  with_server(() => {
    call("asha", ["new a", "new b"])
    expect send("asha", "new a\nzone hills 20\n")
      == "ERR conflict Block a exists. Send: use a\n" + goodbye_after(3)

    call("later", [])
    expect not send("later", "use a\nshow\nuse b\nshow\n").contains("hills")
  })
}

test "whatever is refused, the call ends exactly if more than blank space is behind it" {
  (refused, kind) = each(
    ("blokcs", "unknown"),
    ("zone hills", "invalid"),
    ("use c", "missing"),
    ("close", "missing"),
    ("new b", "conflict"),
    ("report", "open"),
  )
  blanks = each("", "\n", " \t\r\n\n ")
  behind = each("", "zone hills 20\n", "z")
  with_server(() => {
    call("asha", ["new b"])
    reply = write_bytes("asha", "\n \r\n{refused}\r\n{blanks}{behind}", 10s)
    lines = reply.bytes().utf8_lossy().lines()[2..].join("\n") + "\n"
    (refusal, rest) = lines.cut('\n')
    expect refusal.starts_with("ERR {kind} ")
    expect reply.is_closed() != behind.is_empty()
    question = "? zone What zones make up b? (zone NAME KM2)\n"
    expect rest
      == if behind.is_empty() { question.repeat(1 + blanks.count("\n")) } else { goodbye_after(4) }

    call("later", ["use b"])
    expect not send("later", "show\n").contains("hills")
  })
}

test "a line is stopped even if it came in a later write, while the server was busy" {
  blanks = "\n".repeat(each(0, 30_000))
  with_server(() => {
    call("asha", [])
    set_disk_fault(:slow(1s))
    expect write_bytes("asha", "new b\nnew b\n", 100ms).bytes().is_empty()
    expect send("asha", "{blanks}zone hills 20\n").ends_with(goodbye_after(2))

    call("later", ["use b"])
    expect not send("later", "show\n").contains("hills")
  })
}

// ## Failures

// Takes a caller as far as the sightings of a new block's first strip.
fn call_to_sightings(caller: Str) {
  call(caller, ["new mara", "zone plains 800", "flight am 300 asha 200 juma 200"])
  send_all(caller, ["strip 1", "plains am 10 3:20", "300", "left 1:00 2:40", "done"])
}

test "a strip that was cut off keeps its answers, and holds up the close until it's finished" {
  with_server(() => {
    call_to_sightings("before")
    send_all("before", ["left 0:10 zebra 40 photo 45"])
    power_loss()
    start([])

    call("after", ["use mara"])
    expect send("after", "close\n")
      .starts_with("ERR conflict Finish or drop these strips first: 1\n")
    send_all("after", ["fix strip 1", "done", "done", "done", "done"])
    report = send("after", "close\n")
    expect report.contains("zebra: about 12000, no error range")

    power_loss()
    start([])
    call("later", ["use mara"])
    expect send("later", "report\n") == report
  })
}

test "a sighting that can't be saved ends the call, so the strip isn't finished without it" {
  with_server(() => {
    call_to_sightings("asha")
    set_disk_fault(:full)
    reply = write_bytes("asha", "left 0:10 zebra 40\ndone\n", 10s)
    expect reply.bytes().starts_with("BYE That line ") and reply.is_closed()

    set_disk_fault(:ok)
    call("juma", ["use mara"])
    listing = send("juma", "show 1\n")
    expect listing.contains("unfinished") and not listing.contains("zebra")
  })
}

// This runs many times, each with a different fault inside `simulate`.
test "whatever fails, a confirmed sighting is kept, and none is saved twice or in part" {
  with_server(() => {
    call_to_sightings("asha")
    reply = simulate(() => send("asha", "left 0:10 zebra 40 photo 45\n"))

    call("juma", ["use mara"])
    listing = send("juma", "show 1\n")
    was_saved =
      listing.count("zebra") == 1 and listing.contains("45 zebra by photograph, in place of 40")
    was_dropped = listing.count("zebra") == 0
    expect was_saved or (was_dropped and not reply.starts_with("OK "))
  })
}

test "whatever fails, a confirmed correction or close is kept, and any other is whole or absent" {
  (line, query, before, after) = each(
    (
      "photo 1 1 45",
      "show 1",
      "0:10, 40 zebra\n",
      "0:10, 45 zebra by photograph, in place of 40\n",
    ),
    ("fix zone plains 900", "show", "zone plains: 800 km2\n", "zone plains: 900 km2\n"),
    ("drop strip 1", "show 1", "0:10, 40 zebra\n", "ERR missing "),
    ("close", "report", "ERR open ", "zebra: about 10667, no error range\n"),
  )
  with_server(() => {
    call_to_sightings("asha")
    send_all("asha", ["left 0:10 zebra 40", "done"])
    reply = simulate(() => send("asha", "{line}\n"))
    power_loss()
    start([])

    call("juma", ["use mara"])
    found = send("juma", "{query}\n")
    expect found.contains(after) or (found.contains(before) and not reply.starts_with("OK "))
  })
}

test "whatever fails, a confirmed change to a census is kept, and any other is whole or absent" {
  (line, after) = each(
    ("census dry b a", "OK 2 censuses.\n  dry: b a\n  wet: a\n"),
    ("census all b wet", "OK 2 censuses.\n  all: b wet\n  wet: a\n"),
    ("fix census wet b a", "OK 1 census.\n  wet: b a\n"),
    ("drop census wet", "OK 0 censuses.\n"),
  )
  with_server(() => {
    call("asha", ["new a", "new b", "census wet a"])
    reply = simulate(() => send("asha", "{line}\n"))
    power_loss()
    start([])

    call("juma", [])
    found = send("juma", "censuses\n")
    is_unchanged = found.starts_with("OK 1 census.\n  wet: a\n")
    expect found.starts_with(after) or (is_unchanged and not reply.starts_with("OK "))
  })
}
