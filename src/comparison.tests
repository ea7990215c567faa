import ./helpers { Caller, with_censuses }

fn gnu_line(edit caller: Caller, names: Str) -> Text {
  reply = caller.send("compare {names}")
  reply.lines().filter_map(line => line.strip_prefix("  gnu: ")).first() else panic("{reply}")
}

test "a comparison gives both areas, each species' change, and the blocks that warn about it" {
  var caller = with_censuses()
  expect caller.send("compare y25 y26") == """
    OK From y25, covering 1440 km2, to y26, covering 1440 km2.
      No range covers a gathering that every strip missed. That's a real risk with under 30 strips, as in plains of n25, plains of s25, plains of n26, plains of s26.
      eland: 120 to 0, can't be judged: too few seen
        see the warnings in n25
      gnu: 15000 to 8000, -47%, 95% range -59% to -31%: fell
        see the warnings in s26
    """
  expect caller.question() == "start"
  expect caller.send("compare y26 y25").contains("eland: 0 to 120, can't be judged: too few seen\n")
}

test "the verdict goes by the range of the change, and not by whether two ranges overlap" {
  var caller = with_censuses()
  (names, line) = each(
    ("y26 y25", "8000 to 15000, +88%, 95% range +45% to +139%: rose"),
    ("s25 s26", "5000 to 3000, -40%, 95% range -64% to +1%: no clear change"),
    ("n25 u", "10000 to 5000, -50%, 95% range -73% to -10%: fell"),
    ("s25 n26", "5000 to 5000, 0%, 95% range -35% to +54%: no clear change"),
  )
  expect gnu_line(edit caller, names) == line
}

// ## A species under two names

const many = [8, 10, 12, 9, 11]

test "a rise or a fall names a block that calls the species something else" {
  var caller = Caller {}
  for block in ["a", "b", "c"] { caller.count_block(block, many) }
  caller.count_block("d", many, species: "wildebeest")
  caller.enter(["census old a b", "census later c d"])
  expect caller.send("compare old later").ends_with("""
    gnu: 20000 to 10000, -50%, 95% range -61% to -36%: fell
        none seen in d, so check the species' names there
      wildebeest: 0 to 10000, can't be judged: too few seen
    """)
  expect caller.send("compare later old").ends_with("""
    gnu: 10000 to 20000, +100%, 95% range +56% to +155%: rose
        none seen in d, so check the species' names there
      wildebeest: 10000 to 0, can't be judged: too few seen
    """)
}

test "a block whose only herd was photographed as 0 is named for its warning, and not its names" {
  var caller = Caller {}
  for block in ["a", "b", "c"] { caller.count_block(block, many) }
  caller.count_block("d", [0, 0, 0, 0, 0], ["left 1:00 gnu 5 photo 0"])
  caller.count_block("e", [0, 0, 0, 0, 0])
  caller.enter(["census old a b", "census later c d", "census last c e"])

  fell = "  gnu: 20000 to 10000, -50%, 95% range -61% to -36%: fell"
  expect caller.send("compare old later").ends_with("\n{fell}\n    see the warnings in d")
  expect caller.send("compare old last").ends_with(
    " as in plains of a, plains of b, plains of c, plains of e.\n{fell}\n"
      + "    none seen in e, so check the species' names there"
  )

  // Block e has no range of its own and is in no total that has one, so it gets no caution.
  expect caller.send("compare e a")
    .ends_with(" as in plains of a.\n  gnu: 0 to 10000, can't be judged: too few seen")
}

type Counted = many | few | renamed | empty

test "a rise or a fall ends by naming each block with none seen, and nothing else does" (
  blocks: [Counted; 4],
) {
  var caller = Caller {}, unseen = List<Str>()
  for at, name in ["w", "z", "y", "x"] {
    match blocks[at] {
      :many => caller.count_block(name, many)
      :few => caller.count_block(name, [2, 4, 3, 3, 3])
      :renamed => caller.count_block(name, many, species: "wildebeest")
      :empty => caller.count_block(name, [0, 0, 0, 0, 0])
    }

    if blocks[at] is :renamed | :empty { unseen.push(name) }
  }

  caller.enter(["census old w z", "census later y x"])
  reply = caller.send("compare old later")
  gnu = reply.cut_text("  wildebeest: ").0.trim_end()
  if (gnu.contains(": rose") or gnu.contains(": fell")) and not unseen.is_empty() {
    expect gnu.ends_with(
      "\n    none seen in {unseen.join(", ")}, so check the species' names there"
    )
  } else {
    expect not gnu.contains("none seen")
  }
}

// ## What can't be judged

test "too few strips comes before any other reason, and names each block that has too few" {
  var caller = with_censuses()
  expect gnu_line(edit caller, "n25 thin")
    == "10000 to 5000, can't be judged: too few strips in thin"
  reply = caller.send("compare n25 thin")
  expect reply.contains("eland: 120 to 0, can't be judged: too few strips in thin\n")
  expect reply.contains("and plains of thin has 4.\n")

  caller.count_block("guessed", [0], ["left 1:00 gnu 50"])
  expect gnu_line(edit caller, "thin guessed")
    == "5000 to 5000, can't be judged: too few strips in thin, guessed"
}

test "a range that reaches 0 can't be judged, even if the species was seen, or only guessed" {
  var caller = with_censuses()
  caller.count_block("outside", [0, 0, 0, 0, 0], ["left 1:00 gnu 20 photo 0"])
  caller.count_block("guessed", [0, 0, 0, 0, 0], ["left 1:00 gnu 50"])
  expect gnu_line(edit caller, "guessed outside") == "1000 to 0, can't be judged: too few seen"
}

test "uncorrected guesses may be a fifth of a total, and no more" {
  var caller = with_censuses()
  fell = "10000 to 5000, -50%, 95% range -73% to -10%: fell"
  expect gnu_line(edit caller, "n25 u") == fell
  expect caller.send("compare n25 u").ends_with("fell\n    see the warnings in u")

  caller.count_block("v", [4, 4, 4, 4, 4], ["left 1:00 gnu 51"])
  reason = "can't be judged: uncorrected guesses in"
  expect gnu_line(edit caller, "n25 v") == "10000 to 5020, {reason} v"
  expect gnu_line(edit caller, "v n25") == "5020 to 10000, {reason} v"
  expect gnu_line(edit caller, "u v") == "5000 to 5020, {reason} u, v"

  // They're weighed against their whole census.
  caller.enter(["census vp v p"])
  expect gnu_line(edit caller, "y25 vp").ends_with(": no clear change")

  caller.enter(["reopen", "photo 1 5 50", "close"])
  expect gnu_line(edit caller, "n25 v") == fell
}

test "a guess is scaled up by its own zone, and doesn't count once it's corrected" {
  var caller = with_censuses()
  photos = List.filled(3, "left 1:00 gnu 40 photo 60")
  (side, km2, is_judged) = each(("left", 720, true), ("right", 720, false), ("right", 72, true))
  caller.count_block("guessed", [4, 4, 4, 4, 4], photos + ["{side} 1:00 gnu 400"[..]])
  caller.enter(["reopen", "fix zone plains {km2}", "close"])
  caller.enter(["use n26", "reopen", "fix zone plains {1440 - km2}", "close"])
  caller.enter(["census later guessed n26"])
  expect gnu_line(edit caller, "y25 later").contains("95% range") == is_judged
}

// ## Refusals

test "open blocks are named first, and then shared ones" {
  var caller = with_censuses()
  caller.enter(["census part n25 thin"])
  expect caller.send("compare y25 part") == "ERR conflict These blocks are in both: n25"
  expect caller.send("compare n25 n25") == "ERR conflict These blocks are in both: n25"
  expect caller.send("compare y25 s25") == "ERR conflict These blocks are in both: s25"

  caller.enter(["use s26", "reopen"])
  expect caller.send("compare y25 y26") == "ERR open Close these blocks first: s26"
  caller.enter(["use n25", "reopen"])
  expect caller.send("compare y25 y26") == "ERR open Close these blocks first: n25 s26"
  expect caller.send("compare y25 part") == "ERR open Close these blocks first: n25"
  expect caller.refusal(each("compare y25 nowhere", "compare nowhere y25")) == "missing"
  expect caller.refusal(each("compare y25", "compare y25 y26 u")) == "invalid"
}

test "the areas covered may differ by 2% of the larger" {
  var caller = with_censuses()
  expect caller.send("compare y25 n26")
    == "ERR conflict y25 covers 1440 km2 and n26 covers 720 km2, which differ by more than 2%."

  caller.enter(["use n26", "reopen", "fix zone plains 735", "close"])
  expect caller.refusal(each("compare n25 n26", "compare n26 n25")) == "conflict"
  caller.enter(["reopen", "fix zone plains 734", "close"])
  expect gnu_line(edit caller, "n25 n26") == "10000 to 5097, -49%, 95% range -61% to -33%: fell"

  expect are_areas_alike(100, 98) and are_areas_alike(98, 100) and are_areas_alike(0, 0)
  expect not are_areas_alike(100_000, 97_999)
}
