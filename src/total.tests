import random
import ./helpers { Caller, Printed, printed_range, with_censuses }

fn headlines(reply: Str) -> List<Str> {
  reply.lines().filter(line => line.contains(" per km2")).map(line => line.trim())
}

test "a total adds up its blocks' figures, and has a range of its own" {
  var caller = with_censuses()
  expect caller.send("total y25") == """
    OK Total of y25: 2 blocks, covering 1440 km2.
      No range covers a gathering that every strip missed. That's a real risk with under 30 strips, as in plains of n25, plains of s25.
      eland: about 120, 95% range 11 to 1324, 0.083 per km2
        n25: about 120
          only 1 sighting, so there may be more than these figures show
        s25: none seen
      gnu: about 15000, 95% range 12468 to 18046, 10.417 per km2
        n25: about 10000
        s25: about 5000
    """
  expect caller.question() == "start"
  expect headlines(caller.send("total y26"))
    == ["gnu: about 8000, 95% range 6850 to 9470, 5.556 per km2"]
}

test "a block is a census of one, whose total is what its report says" {
  var caller = with_censuses()
  (name, figures, per_km2) = each(
    ("n25", "about 10000, 95% range 8219 to 12166", "13.889"),
    ("s25", "about 5000, 95% range 3383 to 7390", "6.944"),
    ("n26", "about 5000, 95% range 4195 to 5959", "6.944"),
    ("s26", "about 3000, 95% range 2240 to 4181", "4.167"),
    ("thin", "about 5000, no error range", "6.944"),
    ("p", "about 7600, 95% range 2179 to 26500", "10.556"),
    ("u", "about 5000, 95% range 2885 to 8665", "6.944"),
  )
  caller.enter(["use {name}"])
  expect caller.send("report").contains("\n  gnu: {figures}\n")
  expect caller.send("total {name}").contains("\n  gnu: {figures}, {per_km2} per km2\n")
}

test "one block's photographs don't correct another's guess" {
  var caller = with_censuses()
  caller.enter(["census pu p u"])
  expect headlines(caller.send("total pu"))
    == ["gnu: about 12600, 95% range 5628 to 31500, 8.750 per km2"]
  expect caller.send("total pu").ends_with(
    "\n    p: about 7600\n    u: about 5000\n      asha: 1 large guess uncorrected (0 of 3 photographs), and no range covers that error"
  )
}

test "a block with too few strips leaves every species with no range" {
  var caller = with_censuses()
  caller.enter(["census part {each("n25 thin", "thin n25")}"])
  expect headlines(caller.send("total part")) == [
    "eland: about 120, no error range, 0.083 per km2",
    "gnu: about 15000, no error range, 10.417 per km2",
  ]

  expect caller.send("total part").contains("counts vary, and plains of thin has 4.\n")
  expect caller.send("total part").contains("under 30 strips, as in plains of n25.\n")

  caller.enter(["fix census part s25 thin"])
  expect caller.send("total part").contains("gnu: about 10000, ")
}

test "a zone that wasn't searched isn't in the area covered" {
  var caller = Caller {}
  caller.count_block("gap", [4, 5, 6, 5, 5])
  caller.enter(["reopen", "zone hills 100", "close"])
  reply = caller.send("total gap")
  expect reply.starts_with("OK Total of gap: 1 block, covering 720 km2.\n")
  expect headlines(reply) == ["gnu: about 5000, no error range, 6.944 per km2"]
  expect reply.contains("No ground was searched in hills of gap, so its animals are missing ")
}

test "a total of no ground at all says that nothing was seen" {
  var caller = Caller {}
  caller.count_block("bare", [])
  reply = caller.send("total bare")
  expect reply.starts_with("OK Total of bare: 1 block, covering 0 km2.\n")
  expect reply.ends_with("No animals were seen. That doesn't show that there are none.")
}

test "a total waits for its open blocks, and then follows their changes" {
  var caller = with_censuses()
  y25 = caller.send("total y25")
  caller.enter(["use s26", "reopen"])
  expect caller.send("total y26") == "ERR open Close these blocks first: s26"
  expect caller.send("total y25") == y25
  caller.enter(["use n26", "reopen"])
  expect caller.send("total y26") == "ERR open Close these blocks first: n26 s26"

  caller.enter(["close", "use s26", "fix strip 1", "done", "done", "done"])
  caller.enter(["left 1:00 gnu 10", "left 1:00 gnu 10", "done", "close"])
  expect caller.send("total y26").contains("gnu: about 8400, ")
}

test "a total takes one name, which has to exist" {
  var caller = with_censuses()
  expect caller.send("total nowhere") == "ERR missing There's no census or block nowhere."
  expect caller.refusal(each("total", "total n25 s25")) == "invalid"
}

// ## A total's range and its blocks' own

test "a total's range reaches its blocks' bottoms together, and each one's top" {
  var caller = Caller {}
  caller.count_block("t1", [0, 0, 0, 0, 0], ["left 1:00 gnu 1000 photo 1000"])
  expect caller.send("report").contains("gnu: about 20000, 95% range 1982 to 211374\n")
  caller.count_block("t2", [100, 101, 99, 100, 100])
  expect caller.send("report").contains("gnu: about 100000, 95% range 96150 to 104004\n")
  caller.enter(["census both {each("t1 t2", "t2 t1")}"])
  expect headlines(caller.send("total both"))
    == ["gnu: about 120000, 95% range 98132 to 311374, 83.333 per km2"]

  // With the bottom of 75706 that the formula alone gives, this would be no clear change.
  caller.count_block("later", [40, 40, 40, 40, 40])
  caller.enter(["reopen", "fix zone plains 1440", "close"])
  expect caller.send("compare both later")
    .contains("gnu: 120000 to 80000, -33%, 95% range -75% to -17%: fell\n")
}

test "a total's range has room for all that its blocks' own reports allow" (seed: u64) {
  var rng = random.new(seed), caller = Caller {}, printed = List<Printed>()
  caller.count_block("empty", [0, 0, 0, 0, 0])
  names = List.filled_by(rng.between(1, 3), i => "b{i}")
  for name in names {
    (steady, herd) = (rng.below(20), rng.between(1, 30).pow(2))
    caller.count_block(name, List.filled(5, steady), ["left 1:00 gnu {herd} photo {herd}"])
    printed.push(printed_range(caller.send("report"), "gnu"))
  }

  caller.enter(["census all {names.join(" ")} {each("", "empty")}"])
  Printed { figure, bottom, top } = printed_range(caller.send("total all"), "gnu")
  expect printed.sum(own => own.bottom) <= bottom <= figure
  for own in printed { expect top >= own.top + (figure - own.figure) }
}
