import ./helpers { Caller, in_block }

// A caller who is still at the first question, on a server with the blocks a, b and c.
fn with_blocks() -> Caller {
  var caller = Caller {}
  caller.enter(["new a", "new b", "new c", "zone plains 720", "close"])
  Caller { state: caller.state }
}

test "censuses are saved, replaced and dropped, and share their blocks" {
  var caller = with_blocks()
  expect caller.send("censuses") == "OK 0 censuses."
  expect caller.send("census Wet c a") == "OK Census wet: c a."
  caller.enter(["census dry a", "census all a b c"])
  expect caller.send("fix census dry b c") == "OK Census dry: b c."

  blocks = caller.send("blocks")
  expect caller.send("drop census all") == "OK Dropped census all."
  expect caller.send("blocks") == blocks
  expect caller.send("censuses") == """
    OK 2 censuses.
      dry: b c
      wet: c a
    """
  caller.enter(["new all"])
}

test "a bad census is refused" {
  var caller = with_blocks()
  caller.enter(["census wet a b"])
  (line, kind) = each(
    ("census twice a b a", "conflict"),
    ("fix census wet c c", "conflict"),
    ("census wet c", "conflict"),
    ("census a b", "conflict"),
    ("new wet", "conflict"),
    ("census x a nowhere", "missing"),
    ("census x wet", "missing"),
    ("fix census wet nowhere", "missing"),
    ("fix census x a", "missing"),
    ("fix census a b", "missing"),
    ("drop census x", "missing"),
    ("drop census a", "missing"),
    ("use wet", "missing"),
    ("census", "invalid"),
    ("census x", "invalid"),
    ("census x/y a", "invalid"),
    ("fix census wet", "invalid"),
    ("drop census wet a", "invalid"),
  )
  expect caller.refusal(line) == "{kind}"
  expect caller.send("censuses") == "OK 1 census.\n  wet: a b"
}

test "a census holds 50 blocks, and the server 1,000 censuses, which can still be fixed" {
  var caller = with_blocks()
  names = List.filled_by(50, i => "b{i}")
  for name in names { caller.enter(["new {name}"]) }
  expect caller.send("census big a {names.join(" ")}")
    == "ERR invalid Census big has to list 1 to 50 names."
  caller.enter(["census big {names.join(" ")}"])

  for i in 1..1_000 { caller.enter(["census c{i} a"]) }
  expect caller.refusal("census more a") == "full"
  caller.enter(["fix census big a", "drop census c1", "census more a"])
}

test "census commands work anywhere outside a strip, and leave the caller there" {
  var caller = with_blocks()
  caller.enter(["new d", "zone plains 720", "close"])
  caller.place = :lobby
  caller.enter([each("help", "use a", "use c")])
  place = copy caller.place
  for line in [
    "census wet a", "fix census wet c", "censuses", "total wet", "compare wet d", "drop census wet",
  ] {
    caller.enter([line])
    expect caller.place == place
  }
}

test "in a strip, census is just a word" {
  var caller = in_block()
  caller.enter(["zone census 5", "strip 1", "census am 10 3:20"])
  expect caller.refusal("census wet seronera") == "invalid"
  expect caller.refusal("censuses") == "invalid"
}

test "help lists the census commands" {
  var caller = Caller {}
  form = each("census NAME", "fix census", "drop census", "censuses", "total NAME", "compare OLD")
  expect caller.send("help").contains(form)
}
