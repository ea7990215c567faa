import random
import ./helpers { Caller, Printed, printed_range, with_censuses }
import ./herds { PhotographedGuess }
import ./values { Spoken }

const more = "so there may be more than these figures show"

// ## Herds and guesses

test "a species is no longer called scarce at twenty sightings" {
  var caller = Caller {}
  caller.start_block("seronera", :plains_800_strips_4)
  caller.fly("plains", List.filled(19, "left 0:10 topi 1"))
  expect caller.report().contains("only 19 sightings")
  caller.fly("plains", ["left 0:10 topi 1"])
  expect not caller.report().contains("only")
}

test "there's a warning if the largest tenth of the herds hold more than half of the animals" {
  var caller = Caller {}
  caller.start_block("seronera", :plains_800_strips_4)
  caller.fly(
    "plains",
    List.filled(18, "left 0:10 topi 5") + List.filled(2, "left 0:20 topi 9 photo 45"),
  )
  expect not caller.report().contains("may be more")
  caller.enter(["photo 1 20 46"])
  expect caller.report()
    .contains("\n  2 of 20 herds held most of the animals, so there may be more than ")
}

test "there's a warning if most guesses are smaller than every photographed herd, or larger" {
  var caller = Caller {}
  caller.start_block("seronera", :plains_800_strips_4)
  caller.fly("plains", [
    "left 0:10 topi 50 photo 100",
    "left 0:10 topi 60 photo 120",
    "left 0:10 topi 70 photo 140",
  ])
  (guesses, ending) = each(
    ([49, 49, 60], ", but mostly smaller than any of those, and no range covers that error"),
    ([71, 71, 60], ", but mostly larger than any of those, and no range covers that error"),
    ([50, 50, 101], ", but mostly larger than any of those, and no range covers that error"),
    ([50, 50, 100], ""),
    ([50, 50, 49], ""),
    ([70, 70, 71], ""),
    ([49, 60, 71], ""),
  )
  for guess in guesses { caller.fly("plains", ["left 0:10 topi {guess}"]) }
  expect caller.report().contains("multiplied by 2.00, from 3 photographs{ending}\n")
}

test "many small guesses don't hide that the big ones are unlike every photographed herd" {
  var caller = Caller {}
  caller.start_block("seronera", :plains_800_strips_4)
  for spoken in [12, 15, 19] {
    caller.fly("plains", ["left 0:10 topi {spoken} photo {spoken + 1}"])
  }

  caller.fly("plains", List.filled(12, "left 0:10 topi 15"))
  caller.fly("plains", List.filled(10, "left 0:10 topi 2000"))
  expect caller.report().contains("but mostly larger than any of those, and no range covers")
}

test "a block's line on a correction is kept only if it's a warning" {
  var caller = Caller {}
  (guess, is_warning) = each((40, false), (39, true))
  photos = List.filled(3, "left 1:00 gnu 40 photo 60")
  caller.count_block("a", [4, 4, 4, 4, 4], photos + ["left 1:00 gnu {guess}"[..]])
  expect caller.send("report").contains("multiplied by 1.50")
  expect caller.send("total a").contains("multiplied by 1.50") == is_warning
}

// ## A zone with few sightings

// Enters and closes a block with a busy plains, and a woods thirty times its size.
fn count_woods(edit caller: Caller, name: Str, sightings: Int) {
  caller.start_block(name, :plains_720_strips_7_2)
  caller.enter(["zone woods 21600"])
  caller.fly("plains", List.filled(4, "left 1:00 gnu 30 photo 30"), times: 30)
  caller.fly("woods", ["left 1:00 gnu 1"], times: sightings)
  caller.fly("woods", [], times: 30 - sightings)
  caller.enter(["close"])
}

test "a large zone is allowed its missed herds until it has twenty sightings" {
  var caller = Caller {}
  (sightings, figures, warning) = each(
    (0, "12000, 95% range 11597 to 21010", ""),
    (1, "12100, 95% range 11651 to 21041", "    only 1 sighting in woods, {more}\n"),
    (19, "13900, 95% range 12953 to 21777", "    only 19 sightings in woods, {more}\n"),
    (20, "14000, 95% range 13033 to 15039", ""),
  )
  count_woods(edit caller, "a", sightings)
  expect caller.send("report").contains("  gnu: about {figures}\n")
  expect caller.send("report").contains("from {sightings} on the strips\n{warning}  Next flight: ")
}

test "one animal in a large zone leaves its doubt in the next flight, a total and a comparison" {
  var caller = Caller {}
  count_woods(edit caller, "empty", 0)
  count_woods(edit caller, "one", 1)
  expect caller.send("report").contains("Next flight: woods, ")
  expect caller.send("total one").ends_with("""
    gnu: about 12100, 95% range 11651 to 21041, 0.542 per km2
        one: about 12100
          only 1 sighting in woods, {more}
    """)
  expect caller.send("compare one empty").ends_with("\n    see the warnings in one")
}

test "a zone gets a warning only if its allowance is more than a fifth of the figure" {
  var caller = Caller {}
  count_woods(edit caller, "a", 1)
  (km2, top, has_warning) = each((5810, 14465, false), (5820, 14469, true))
  caller.enter(["reopen", "fix zone woods {km2}"])
  reply = caller.send("close")
  expect reply.contains("gnu: about 12027, 95% range 11621 to {top}\n")
  expect reply.contains("only 1 sighting in woods, {more}\n") == has_warning
}

// The expansions are 50 and 100, so the figure is 4500 and the allowance for woods is 3 × 100 × 3.
test "an allowance of exactly a fifth gets no warning, and one just over does, with no range" {
  var caller = Caller {}
  (km2, has_warning) = each(("720", false), ("720.001", true))
  caller.start_block("a", :plains_720_strips_7_2)
  caller.enter(["fix zone plains 360", "zone woods {km2}"])
  caller.fly("plains", List.filled(28, "left 1:00 gnu 3"))
  caller.fly("woods", ["left 1:00 gnu 3"])
  reply = caller.send("close")
  expect reply.contains("gnu: about 4500, no error range\n")
  expect reply.contains("only 1 sighting in woods, ") == has_warning
}

test "zones' warnings come in their order, after the block's and before the observers'" {
  var caller = Caller {}
  caller.start_block("a", :plains_720_strips_7_2)
  caller.enter(["zone woods 21600", "zone hills 21600"])
  caller.fly("hills", ["left 1:00 gnu 1", "left 1:00 gnu 1"])
  caller.fly("woods", ["left 1:00 gnu 1"])
  caller.fly("plains", List.filled(19, "left 1:00 gnu 1") + ["left 1:00 gnu 900"])
  expect caller.send("close").contains("""
    hills: about 6000, from 2 on the strips
        2 of 23 herds held most of the animals, {more}
        only 1 sighting in woods, {more}
        only 2 sightings in hills, {more}
        asha: 1 large guess uncorrected
    """)
}

// Sampling error alone reaches at least as far up as down, and the allowances come on top of it.
// Each zone is searched over 36 km2, so that its expansion is a whole number.
test "a range has room for three more groups in each zone with few sightings" (seed: u64) {
  var rng = random.new(seed), caller = Caller {}, sizes = List<Int>(), squares = 0
  caller.start_block("a", :plains_720_strips_7_2)
  caller.enter(["drop zone plains"])
  for zone in 0..rng.between(1, 3) {
    expansion = rng.between(1, 30).pow(2)
    count = if zone == 0 { rng.between(1, 60) } else { rng.between(0, 21) }
    groups = List.filled_by(count, _ => rng.between(8, 10))
    lines = groups.map(size => "left 1:00 gnu {size}")
    caller.enter(["zone z{zone} {36 * expansion}"])
    for strip in 0..20 {
      caller.fly("z{zone}", lines[count * strip / 20..count * (strip + 1) / 20], km: "6")
    }

    sizes.extend(groups)
    if count < 20 { squares += expansion.pow(2) }
  }

  missed = 3.0 * F64(sizes.sum()) / F64(sizes.size) * F64(squares).sqrt()
  for line in ["close", "total a"] {
    Printed { figure, bottom, top } = printed_range(caller.send(line), "gnu")
    expect F64(top - figure) >= F64(figure - (bottom + 1)).hypot(missed)
  }
}

// ## Photographs of 0

const outside = "left 1:00 gnu 5 photo 0"

test "herds that were photographed as 0 don't count as sightings" {
  var caller = Caller {}
  caller.start_block("a", :plains_720_strips_7_2)
  caller.fly("plains", List.filled(each(0, 3), outside) + ["left 1:00 gnu 10"], times: 5)
  expect caller.send("close").contains("""
    gnu: about 1000, 95% range 676 to 1768
        plains: about 1000, from 50 on the strips
        only 5 sightings, {more}
    """)
}

test "a species that was only photographed as 0 is still listed" {
  var caller = Caller {}
  caller.start_block("a", :plains_720_strips_7_2)
  caller.fly("plains", [outside], times: 5)
  expect caller.send("close").contains("""
    gnu: about 0, 95% range 0 to 60
        plains: about 0, from 0 on the strips
        only 0 sightings, {more}
    """)
  expect caller.send("total a").ends_with("\n    a: about 0\n      only 0 sightings, {more}")
}

test "a herd that was photographed as 0 goes into a correction, but isn't a photographed size" {
  var caller = Caller {}
  herds: List<Str> = List.filled(5, "left 1:00 gnu 200") + ["left 1:00 gnu 20 photo 20"]
  caller.start_block("a", :plains_720_strips_7_2)
  caller.fly("plains", herds + ["left 1:00 gnu 500 photo 0"])
  caller.fly("plains", herds, times: 29)
  reply = caller.send("close")
  expect reply.contains("gnu: about 56500, 95% range 26243 to 121642\n")
  expect reply.contains(
    "asha: 150 large guesses multiplied by 0.55, from 31 photographs, but mostly larger than any of those, and no range covers that error\n"
  )
}

// They're small groups, since a large herd's photograph goes into its observer's correction.
test "groups that were photographed as 0 change nothing in a report or a total" (seed: u64) {
  var rng = random.new(seed), without = Caller {}
  without.start_block("a", :plains_720_strips_7_2)
  without.enter(["zone woods 7200"])
  var with_zeros = copy without
  for zone in ["plains", "woods"] {
    most = rng.between(1, 8)
    for _ in 0..rng.between(4, 7) {
      herds = List.filled_by(rng.between(1, most), _ => {
        size = (3.0 + 1.5 * rng.normal()).exp().to_int_clamped(1, 100_000)
        if rng.below(2) == 0 { "left 1:00 gnu {size}" } else { "left 1:00 gnu {size} photo {size}" }
      })

      zeros = List.filled_by(rng.below(5), _ => "left 1:00 gnu {rng.between(1, 10)} photo 0")
      without.fly(zone, herds)
      with_zeros.fly(zone, zeros + herds)
    }
  }

  for line in ["close", "total a"] { expect with_zeros.send(line) == without.send(line) }
}

test "photographs of 0 don't change whether guesses are called smaller or larger" (
  photos: List<PhotographedGuess>,
  zeros: List<Spoken>,
  guesses: List<Spoken>,
) {
  without = Guesser { photos: photos, correction: none, unphotographed: guesses }
  with_zeros = photos + zeros.map(spoken => PhotographedGuess { spoken, photographed: 0 })
  expect mismatch(Guesser { ..without, photos: with_zeros }) == mismatch(without)
}

// ## The caution about a gathering

test "ranges come with a caution about gatherings, until every zone has thirty strips" {
  var caller = Caller {}
  caller.start_block("seronera", :plains_800_strips_4)
  caller.enter(["zone woods 800"])
  caller.fly("plains", ["left 0:10 topi 1"], times: 29)
  expect not caller.report().contains("gathering")
  caller.fly("woods", [], times: 29)
  expect caller.report().contains("with under 30 strips, as in plains, woods.\nNext flight: ")
  caller.fly("plains", [])
  expect caller.report().contains("with under 30 strips, as in woods.\n")
  caller.fly("woods", [])
  expect not caller.report().contains("gathering")
}

test "a strip that's too blind for the five doesn't count toward the thirty" {
  var caller = Caller {}
  caller.start_block("seronera", :plains_800_strips_7_2)
  for count in [4, 5, 6, 5, 5] { caller.fly("plains", List.filled(count, "left 1:00 gnu 10")) }

  (fog_from, has_caution) = each(("1:35", true), ("1:36", false))
  caller.fly("plains", [], blind: ["left {fog_from} 8:00", "right 0:00 8:00"], times: 25)

  expect caller.report().contains("with under 30 strips, as in plains.\n") == has_caution
}

test "strips in fog lift the caution about a gathering only if they were clear enough" {
  var caller = Caller {}
  caller.count_block("fog", [4, 5, 6, 5, 5])
  (fog_from, is_too_blind) = each(("1:35", true), ("1:36", false))
  caller.enter(["reopen"])
  caller.fly("plains", [], blind: ["left {fog_from} 8:00", "right 0:00 8:00"], times: 25)
  expect caller.send("close").contains("a gathering") == is_too_blind
  reply = caller.send("total fog")
  expect reply.contains("under 30 strips, as in plains of fog.\n") == is_too_blind
  expect reply.contains("In plains of fog, 25 strips were too blind ") == is_too_blind
}

test "a block where nothing was seen could have missed a gathering that a total's range leaves out" {
  var caller = with_censuses()
  caller.count_block("empty", [0, 0, 0, 0, 0])
  expect not caller.send("total empty").contains("gathering")
  caller.enter(["census both empty n26"])
  expect caller.send("total both").contains("as in plains of empty, plains of n26.\n")
}

// ## Small strips

test "a strip counts toward the thirty only with a tenth of the ground of its zone's largest" {
  var caller = Caller {}
  (km, figures, is_too_small) = each(
    ("2.39", "6676, 95% range 4426 to 10069", true),
    ("2.4", "6667, 95% range 4416 to 10065", false),
  )
  caller.count_block("a", [8, 10, 12, 9, 11])
  caller.count_block("b", [8, 10, 12, 9, 11])
  caller.enter(["use a", "reopen"])
  caller.fly("plains", [], km: km, times: 25)
  expect caller.send("close").contains("gnu: about {figures}\n")
  for (line, zone) in [
    ("report", "plains"),
    ("total a", "plains of a"),
    ("compare b a", "plains of a"),
  ] {
    reply = caller.send(line)
    expect reply.contains("In {zone}, 25 strips were too small to count toward the thirty.\n")
      == is_too_small
    expect reply.contains(" {zone}.\n") == is_too_small  // It ends the caution about a gathering.
  }
}

test "a zone's largest strip may be one that was too blind to count" {
  var caller = Caller {}
  too_small = "  In plains, 30 strips were too small to count toward the thirty.\n"
  (km, figures, is_too_small) = each(
    ("24", "15000, 95% range 8036 to 27997", false),
    ("24.1", "14984, 95% range 8010 to 28029", true),
  )
  caller.start_block("a", :plains_720_strips_7_2)
  caller.fly("plains", ["left 1:00 gnu 1"], km: "0.12", times: 30)
  caller.fly("plains", [], blind: ["left 0:48 8:00", "right 0:00 8:00"], km: km)
  reply = caller.send("close")
  expect reply.contains(
    "  In plains, 1 strip was too blind to count toward the five.\n"
      + "{if is_too_small { too_small } else { "" }}  gnu: about {figures}\n"
  )
  expect reply.contains("gathering") == is_too_small
  expect reply.contains("under 30 strips, as in plains.\n") == is_too_small
}

test "the line on small strips follows a zone's other cautions, and small strips make a five" {
  var caller = Caller {}
  caller.start_block("a", :plains_720_strips_7_2)
  caller.enter(["fix zone plains 1", "zone woods 720"])
  caller.fly("plains", [], times: 29)
  caller.fly("plains", [], km: "0.05")
  caller.fly("woods", [])
  caller.fly("woods", [], km: "0.05", times: 29)
  expect caller.send("close").contains("""
    Unless it was flown again, check its area.
      In plains, 1 strip was too small to count toward the thirty.
      In woods, 29 strips were too small to count toward the thirty.
      No animals were seen.
    """)
}
