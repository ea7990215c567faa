import random
import ./helpers { Caller }

// A caller who is still at the first question, on a server with the blocks a, b and c.
fn with_blocks() -> Caller {
  var caller = Caller {}
  caller.enter(["new a", "new b", "new c", "zone plains 720", "close"])
  Caller { state: caller.state }
}

test "censuses are saved, replaced and dropped, and share their blocks" {
  var caller = with_blocks()
  expect caller.send("censuses") == "OK 0 censuses."
  expect caller.send("census Wet c a") == "OK Census wet: c a."
  caller.enter(["census dry a", "census all a b c"])
  expect caller.send("fix census dry b c") == "OK Census dry: b c."

  blocks = caller.send("blocks")
  expect caller.send("drop census all") == "OK Dropped census all."
  expect caller.send("blocks") == blocks
  expect caller.send("censuses") == """
    OK 2 censuses.
      dry: b c
      wet: c a
    """
  caller.enter(["new all"])
}

test "a bad census is refused" {
  var caller = with_blocks()
  caller.enter(["census wet a b"])
  (line, kind) = each(
    ("census twice a b a", "conflict"),
    ("fix census wet c c", "conflict"),
    ("census wet c", "conflict"),
    ("census a b", "conflict"),
    ("new wet", "conflict"),
    ("census x a nowhere", "missing"),
    ("census x x", "missing"),
    ("census x wet nowhere", "missing"),
    ("census x wet wet", "conflict"),
    ("fix census wet wet", "conflict"),
    ("fix census wet nowhere", "missing"),
    ("fix census x a", "missing"),
    ("fix census a b", "missing"),
    ("drop census x", "missing"),
    ("drop census a", "missing"),
    ("use wet", "missing"),
    ("census", "invalid"),
    ("census x", "invalid"),
    ("census x/y a", "invalid"),
    ("fix census wet", "invalid"),
    ("drop census wet a", "invalid"),
  )
  expect caller.refusal(line) == "{kind}"
  expect caller.send("censuses") == "OK 1 census.\n  wet: a b"
}

test "a census holds 50 blocks, and the server 1,000 censuses, which can still be fixed" {
  var caller = with_blocks()
  names = List.filled_by(50, i => "b{i}")
  for name in names { caller.enter(["new {name}"]) }
  expect caller.send("census big a {names.join(" ")}")
    == "ERR invalid Census big has to list 1 to 50 names."
  caller.enter(["census big {names.join(" ")}"])

  for i in 1..1_000 { caller.enter(["census c{i} a"]) }
  expect caller.refusal("census more a") == "full"
  caller.enter(["fix census big a", "drop census c1", "census more a"])
}

test "census commands work anywhere outside a strip, and leave the caller there" {
  var caller = with_blocks()
  caller.enter(["new d", "zone plains 720", "close"])
  caller.place = :lobby
  caller.enter([each("help", "use a", "use c")])
  place = copy caller.place
  for line in [
    "census wet a", "fix census wet c", "censuses", "total wet", "compare wet d", "drop census wet",
  ] {
    caller.enter([line])
    expect caller.place == place
  }
}

test "in a strip, census is just a word" {
  var caller = Caller {}
  caller.start_block("seronera", :plains_800_strips_4)
  caller.enter(["zone census 5", "strip 1", "census am 10 3:20"])
  expect caller.refusal("census wet seronera") == "invalid"
  expect caller.refusal("censuses") == "invalid"
}

test "help lists the census commands" {
  var caller = Caller {}
  form = each(
    "  census NAME BLOCK|CENSUS ...",
    "fix census NAME BLOCK|CENSUS ...",
    "drop census",
    "censuses",
    "total NAME",
    "compare OLD",
  )
  expect caller.send("help").contains(form)
}

// ## Parts and wholes

fn with_ecosystems() -> Caller {
  var caller = Caller {}
  caller.count_block("n1", [8, 10, 12, 9, 11])
  for name in ["s1", "m2"] { caller.count_block(name, [4, 6, 5, 7, 3]) }
  for name in ["m1", "n2"] { caller.count_block(name, [4, 5, 6, 5, 5]) }
  for name in ["k1", "s2"] { caller.count_block(name, [2, 4, 3, 3, 3]) }
  caller.enter(["census park n1 s1", "census reserve m1", "census mixed k1 park"])
  expect caller.send("census eco park reserve") == "OK Census eco: park reserve."
  caller.enter(["census park2 n2 s2", "census eco2 park2 m2"])
  caller
}

// Sends a line that has to change nothing, and returns the reply.
fn Caller.send_in_vain(edit self, line: Str) -> Text {
  before = @send("censuses")
  reply = @send(line)
  expect @send("censuses") == before
  reply
}

const park_total = "gnu: about 15000, 95% range 12468 to 18046, 10.417 per km2\n"

test "a whole is listed as it was typed, and totaled over the blocks of each name in turn" {
  var caller = with_ecosystems()
  expect caller.send("censuses").contains("\n  eco: park reserve\n")
  expect caller.send("total eco") == """
    OK Total of eco: 3 blocks, covering 2160 km2.
      No range covers a gathering that every strip missed. That's a real risk with under 30 strips, as in plains of n1, plains of s1, plains of m1.
      gnu: about 20000, 95% range 17292 to 23132, 9.259 per km2
        n1: about 10000
        s1: about 5000
        m1: about 5000
    """
  expect caller.send("total park").contains(park_total)
  expect caller.send("total mixed").ends_with("""
      gnu: about 18000, 95% range 15313 to 21214, 8.333 per km2
        k1: about 3000
          only 15 sightings, so there may be more than these figures show
        n1: about 10000
        s1: about 5000
    """)
}

test "fixing a part shows at once in each of its wholes" {
  var caller = with_ecosystems()
  eco = caller.send("total eco")
  caller.enter(["fix census reserve m1 k1"])
  reply = caller.send("total eco")
  expect reply.starts_with("OK Total of eco: 4 blocks, covering 2880 km2.\n")
  expect reply.contains("gnu: about 23000, 95% range 20153 to 26305, 7.986 per km2\n")
  caller.enter(["fix census reserve m1"])
  expect caller.send("total eco") == eco

  caller.enter(["fix census park n1"])
  expect caller.send("total eco").contains("gnu: about 15000, ")
  expect caller.send("total mixed").contains("gnu: about 13000, ")
}

test "wholes are compared by their blocks, and wait for those that are open" {
  var caller = with_ecosystems()
  expect caller.send("compare eco eco2").ends_with(
    "gnu: 20000 to 13000, -35%, 95% range -49% to -17%: fell\n    see the warnings in s2"
  )
  expect caller.send("compare eco {each("mixed", "park")}")
    == "ERR conflict These blocks are in both: n1 s1"

  reserve = caller.send("total reserve")
  caller.enter(["use s1", "reopen"])
  expect caller.send("total eco") == "ERR open Close these blocks first: s1"
  expect caller.send("compare eco eco2") == "ERR open Close these blocks first: s1"
  expect caller.send("total reserve") == reserve
  caller.enter(["close", "total eco", "compare eco eco2"])
}

test "no census can be both a part and a whole" {
  var caller = with_ecosystems()
  (line, named) = each(
    ("census top eco2", "eco2"),
    ("fix census park2 n2 reserve", "park2"),
    ("census top mixed n2 eco", "eco mixed"),
    ("fix census eco2 n2 eco", "eco"),
    ("fix census eco n1 eco", "eco"),
    ("fix census park eco", "eco park"),
  )
  expect caller.send_in_vain(line)
    == "ERR conflict These censuses would be both a part and a whole: {named}"
  expect caller.send_in_vain("census x park nowhere")
    == "ERR missing There's no census or block nowhere."
}

test "a list with two faults is refused for the earlier" {
  var caller = with_blocks()
  caller.enter(["census old a b", "census eco old c"])
  (list, refusal) = each(
    ("nowhere nowhere", "conflict Census x lists nowhere twice."),
    ("eco nowhere", "missing There's no census or block nowhere."),
    ("eco a", "conflict These censuses would be both a part and a whole: eco"),
  )
  expect caller.send_in_vain("census x {list}") == "ERR {refusal}"
}

test "a whole that stops listing censuses can be a part, and they can be wholes" {
  var caller = with_ecosystems()
  caller.enter(["fix census eco2 n2 s2 m2", "census top eco2", "fix census park2 n2 reserve"])
  expect caller.send("total top").contains("gnu: about 13000, ")
}

test "a part can't be dropped until no whole lists it, and outlasts its wholes" {
  var caller = with_ecosystems()
  expect caller.send_in_vain("drop census park")
    == "ERR conflict Census park is a part of these: eco mixed"
  caller.enter(["drop census mixed"])
  expect caller.send("total park").contains(park_total)
  expect caller.refusal("drop census park") == "conflict"
  caller.enter(["fix census eco n1 reserve", "drop census park"])
  expect caller.send("total eco")
    .contains("gnu: about 15000, 95% range 12997 to 17311, 10.417 per km2\n")
}

test "no line can bring a whole to more than 50 blocks, even by fixing its part" {
  var caller = Caller {}
  for i in 1..=51 { caller.enter(["new b{i}"]) }
  first_48 = List.filled_by(48, i => "b{i + 1}").join(" ")
  caller.enter(["census big {first_48}", "census all big b49 b50", "census also big b49"])

  too_large = "ERR invalid These censuses would have more than 50 blocks:"
  expect caller.send_in_vain("fix census all big b49 b50 b51") == "{too_large} all"
  expect caller.send_in_vain("fix census big {first_48} b51") == "{too_large} all"
  expect caller.send_in_vain("census more big b49 b50 b51") == "{too_large} more"
  expect caller.send_in_vain("fix census big {first_48} b50 b51") == "{too_large} all also"
  expect caller.send("censuses").ends_with("\n  big: {first_48}")

  caller.enter(["fix census all big b49", "fix census big {first_48} b51"])
}

test "no line can put a block in a whole twice, even by fixing its part" {
  var caller = with_ecosystems()
  (line, repeats) = each(
    ("census x park s1", "s1 in x"),
    ("census x s1 park", "s1 in x"),
    ("fix census eco park reserve m1", "m1 in eco"),
    ("fix census reserve m1 s1", "s1 in eco"),
    ("fix census park n1 k1", "k1 in mixed"),
    ("fix census park k1 m1", "m1 in eco, k1 in mixed"),
  )
  expect caller.send_in_vain(line) == "ERR conflict These blocks would be counted twice: {repeats}"
}

test "parts may share a block if no whole lists both, and a block can move between two" {
  var caller = with_ecosystems()
  caller.enter(["census north n1 k1", "census upland north reserve"])
  expect caller.refusal("census x north park") == "conflict"

  eco = caller.send("total eco")
  caller.enter(["fix census park n1", "fix census reserve s1 m1"])
  expect caller.send("total eco") == eco
}

// ## A plain model
// It knows nothing of which line was sent, and judges all the lists afresh after each. Each block's
// figure is a different power of two, so a total shows which blocks are in it.

const model_blocks: List<Text> = ["a", "b", "c", "d", "e"]
const model_censuses: List<Text> = ["p", "q", "r", "s"]

data Model { lists: Map<Text, List<Text>> = Map() }

fn Model.blocks(self, name: Str) -> List<Text> {
  list = @lists.get(name) else return [name]
  list.flat_map(listed => @blocks(listed))
}

fn Model.figure(self, name: Str) -> Int {
  if model_blocks.find(name) is some(at) { return 1_000 << at }
  list = @lists.get(name) else panic("{name} doesn't exist")
  list.sum(listed => @figure(listed))
}

fn Model.is_sound(self) -> Bool {
  listed = @lists.values().flat_map(list => list)
  listed.all(name => model_blocks.has(name) or @lists.has(name))
    and not @lists.any((name, list) => listed.has(name) and list.any(other => @lists.has(other)))
    and @lists.all((name, _) => Set.of(@blocks(name)).size == @blocks(name).size)
}

fn Caller.expect_same_as(edit self, model: Model) {
  names = model.lists.keys().sorted()
  expect @send("censuses").lines()[1..].join("\n")
    == names.map(name => "  {name}: {(model.lists.get(name) else []).join(" ")}").join("\n")
  for name in names {
    reply = @send("total {name}")
    expect reply.contains("\n  gnu: about {model.figure(name)}, ")
    blocks = reply.lines().filter(line => line.starts_with("    ") and line.contains(": about "))
    expect blocks.map(line => "{line.trim().cut(':').0}") == model.blocks(name)
  }
}

test "random lines are accepted just when the lists stay sound, and wholes follow their parts" {
  var rng = random.new(each(0..10)), caller = Caller {}, model = Model {}, steps_with_wholes = 0
  for at, name in model_blocks { caller.count_block(name, [1 << at]) }
  names = model_blocks + model_censuses

  for _ in 0..300 {
    name = model_censuses[rng.below(model_censuses.size)]
    list = List.filled_by(1 + rng.below(3), _ => names[rng.below(names.size)])
    var next = copy model
    line = if model.lists.has(name) and rng.below(5) == 0 {
      next.lists.swap_remove(name)
      "drop census {name}"
    } else {
      next.lists[name] = list
      "{if model.lists.has(name) { "fix " } else { "" }}census {name} {list.join(" ")}"
    }

    expect (line, caller.refusal(line) is none) == (line, next.is_sound())
    if next.is_sound() { model = next }
    caller.expect_same_as(model)
    if model.lists.any((_, all) => all.any(other => model.lists.has(other))) {
      steps_with_wholes += 1
    }
  }

  expect steps_with_wholes >= 50
}
