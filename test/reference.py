#!/usr/bin/env python3
"""Enters random surveys into the built server, and compares every line of each report with the
plain version in plain.py. Each is then reopened, corrected and compared again. Last, it kills the
server, checks that the reports are the same, and compares random censuses of those blocks with
plain_census.py. Each is also entered as a whole, which has to read the same."""
import random
import re
import sys
from types import SimpleNamespace as Record

sys.dont_write_bytecode = True
import plain
import plain_census
from caller import Caller, clock, server

SURVEYS = int(sys.argv[1]) if len(sys.argv) > 1 else 100
SIDES = ["left", "right"]
SPECIES = ["elephant", "topi", "zebra"]
FLIGHTS = {
    "am": Record(feet=300, seats={"left": ("asha", 150), "right": ("juma", 170)}),
    "pm": Record(feet=350, seats={"left": ("neema", 200), "right": ("asha", 140)}),
}

# The surveys have to bring out each of these, or agreeing on them would show nothing.
PHRASES = [
    "both sides blind", "No ground was searched", "More ground was searched", "No error ranges",
    "No animals were seen", "95% range", " sightings, so there may", "held most of the animals",
    "uncorrected", "photographs\n", "mostly smaller", "mostly larger", "a gathering",
    "which needs", "has had the least", "narrow the ranges by about", "was too blind", "were too blind",
    " sightings in z", "too small",
]
CENSUS_PHRASES = [
    "both sides blind", "No ground was searched", "More ground was searched", "No error ranges",
    "No animals were seen", "too blind", "a gathering", "none seen", " sightings, so there may",
    "held most of the animals", "uncorrected (", "mostly smaller", "mostly larger", "see the warnings",
    "too few strips", "too few seen", "uncorrected guesses", "rose", "fell", "no clear change", "ERR conflict",
    " sightings in z", "too small", "so check the species' names",
]


def flight_line(name, flight):
    seats = " ".join(f"{observer} {width}" for observer, width in flight.seats.values())
    return f"flight {name} {flight.feet} {seats}"


def sight(rng, caller, strip, species):
    """Enters a random sighting, unless the side that's drawn was blind throughout."""
    side = rng.choice(SIDES)
    if seconds := plain.seconds_seeing(strip, side):
        spoken = rng.choice([1, 4, 10, 11, 30, 200] * 4 + [3000])
        photo = round(spoken * rng.uniform(0.8, 1.8)) if rng.random() < 0.4 else None
        if rng.random() < 0.05:
            photo = 0
        line = f"{side} {clock(rng.choice(seconds))} {species} {spoken}"
        reply = caller.enter(line if photo is None else f"{line} photo {photo}")
        number = int(re.match(r"OK Noted sighting (\d+):", reply[0])[1])
        strip.sightings[number] = Record(side=side, species=species, spoken=spoken, photo=photo)


def fly(rng, caller, name, zone, species_here):
    """Enters a random strip, and returns it."""
    strip = Record(
        zone=zone, flight=rng.choice(list(FLIGHTS)), km=rng.randint(5, 40),
        seconds=rng.randint(100, 400), blind=[], sightings={},
        heights=[rng.randint(250, 400) for _ in range(rng.randint(1, 9))],
    )
    caller.enter(f"strip {name}", f"{zone} {strip.flight} {strip.km} {clock(strip.seconds)}")
    caller.enter(" ".join(map(str, strip.heights)))

    for _ in range(rng.randint(0, 3)):
        start = rng.randrange(strip.seconds - 30)
        strip.blind.append((rng.choice(SIDES), start, start + rng.randint(1, 30)))
    strip.blind += [(side, 0, strip.seconds) for side in rng.choice([[]] * 18 + [["left"], SIDES])]
    if rng.random() < 0.1:  # Fog leaves about a tenth of the time.
        strip.blind += [(side, rng.randrange(strip.seconds // 5), strip.seconds) for side in SIDES]
    caller.enter(*(f"{side} {clock(start)} {clock(end)}" for side, start, end in strip.blind), "done")

    for _ in range(rng.choice([0, 2, 6, 12]) if species_here else 0):
        sight(rng, caller, strip, rng.choice(species_here))
    caller.enter("done")
    return strip


def enter_block(rng, caller, seed):
    block = Record(zones={}, flights=dict(FLIGHTS), strips={})
    caller.enter(f"new block-{seed}", *(flight_line(*entry) for entry in FLIGHTS.items()))
    strip_counts = rng.choice([range(5, 16), range(5, 16), [0, 0, 1, 3, 4, 5, 6], [6, 29, 30, 33]])
    species = [] if rng.random() < 0.1 else SPECIES
    if seed % 4 == 3:  # This crew has another name for one.
        species = [name.replace("zebra", "punda") for name in species]
    for z in range(1 + seed % 3):
        km2 = rng.randint(1, 50) if rng.random() < 0.15 else rng.randint(500, 3000)
        caller.enter(f"zone z{z} {km2}")
        block.zones[f"z{z}"] = km2 * 10**6
        for i in range(rng.choice(strip_counts)):
            # The server takes strips in the order of their names.
            block.strips[f"{z}-{i:02}"] = fly(rng, caller, f"{z}-{i:02}", f"z{z}", species[z:])
    return block


def go_through_again(rng, caller, block, name):
    """Changes each of a strip's answers, or keeps it."""
    strip = block.strips[name]
    caller.enter(f"fix strip {name}")
    if rng.random() < 0.5:
        strip.zone, strip.flight = rng.choice(list(block.zones)), rng.choice(list(block.flights))
        strip.km, strip.seconds = rng.randint(5, 40), strip.seconds + rng.randint(0, 50)
        caller.enter(f"{strip.zone} {strip.flight} {strip.km} {clock(strip.seconds)}")
    else:
        caller.enter("done")

    if rng.random() < 0.5:
        strip.heights = [rng.randint(250, 400) for _ in range(rng.randint(1, 9))]
        caller.enter(" ".join(map(str, strip.heights)))
    else:
        caller.enter("done")

    if strip.blind and rng.random() < 0.5:
        side, start, end = removed = rng.choice(strip.blind)
        strip.blind = [period for period in strip.blind if period != removed]
        caller.enter(f"remove {side} {clock(start)} {clock(end)}")
    caller.enter("done")

    for number in list(strip.sightings):
        if rng.random() < 0.3:
            del strip.sightings[number]
            caller.enter(f"remove {number}")
    if rng.random() < 0.5:
        sight(rng, caller, strip, rng.choice(SPECIES))
    caller.enter("done")


def make_corrections(rng, caller, block):
    zone, km2 = rng.choice(list(block.zones)), rng.randint(500, 3000)
    block.zones[zone] = km2 * 10**6
    block.flights["am"] = Record(feet=320, seats={"left": ("juma", 160), "right": ("neema", 180)})
    caller.enter("reopen", f"fix zone {zone} {km2}", "fix " + flight_line("am", block.flights["am"]))

    for name, strip in list(block.strips.items()):
        for number, seen in strip.sightings.items():
            if rng.random() < 0.1:
                seen.photo = rng.choice([None, 0, 2 * seen.spoken])
                caller.enter(f"photo {name} {number} {'none' if seen.photo is None else seen.photo}")
        if rng.random() < 0.05:
            del block.strips[name]
            caller.enter(f"drop strip {name}")
        elif rng.random() < 0.2:
            go_through_again(rng, caller, block, name)


def agrees(line, want):
    if isinstance(want, str):
        return line == want

    # The server's t has three decimals, and it rounds the ends to whole animals.
    if found := re.fullmatch(r"(.*)95% range (\d+) to (\d+)(.*)", line):
        ends = [(int(found[2]), want.low), (int(found[3]), want.high)]
        is_same_text = (found[1], found[4]) == (want.start, want.end)
        return is_same_text and all(abs(got - end) <= 1 + end * 0.002 for got, end in ends)

    found = re.fullmatch(
        r"Next flight: (\w+), where searching another (.*) should narrow the ranges"
        r" by (?:about (\d+)%|less than 1%)\.",
        line,
    )
    if not found or found[2] != want.added:
        return False
    percent, best = 100 * want.gains[found[1]], 100 * max(want.gains.values())
    is_right_gain = abs(int(found[3]) - percent) <= 0.6 if found[3] else percent <= 1.1
    return is_right_gain and percent >= best - 0.1


def check_details(reply, wanted):
    lines = [line.removeprefix("  ") for line in reply[1:]]
    for line, want in zip(lines, wanted):
        assert agrees(line, want), f"{reply[0]} It has\n{line}\nin place of\n{want}"
    assert len(lines) == len(wanted), (reply, wanted)
    return reply


def close_and_compare(caller, block):
    return check_details(caller.enter("close"), plain.report(block))


def check_survey(caller, blocks, seed):
    rng = random.Random(seed)
    block = blocks[f"block-{seed}"] = enter_block(rng, caller, seed)
    first = close_and_compare(caller, block)
    make_corrections(rng, caller, block)
    return first, close_and_compare(caller, block)


def enter_whole(rng, caller, name, blocks):
    """Enters a census of these blocks, with some runs of them as parts. Each part gets most of its
    list only after the whole is saved."""
    names, parts = [], {}
    while blocks:
        size = rng.randint(1, len(blocks))
        run, blocks = blocks[:size], blocks[size:]
        if parts and rng.random() < 0.5:
            names += run
        else:
            names.append(f"{name}-{len(parts)}")
            parts[names[-1]] = run
    caller.enter(*(f"census {part} {run[-1]}" for part, run in parts.items()), f"census {name} {' '.join(names)}")
    caller.enter(*(f"fix census {part} {' '.join(run)}" for part, run in parts.items()))


def ask_of_wholes(caller, line):
    first, *details = caller.send(line)
    return [first.replace("whole-", ""), *details]


def check_total(caller, name, blocks):
    caller.enter(f"census {name} {' '.join(blocks)}")
    census = plain_census.read(blocks)
    census.reply = check_details(caller.enter(f"total {name}"), plain_census.total(census))
    assert census.reply[0].endswith(f" covering {plain.km2(census.area)}.")
    figures = re.findall(r"^  (\w+): about (\d+), (?:95% range (\d+) to (\d+))?", "\n".join(census.reply), re.M)
    census.printed = {
        species: Record(figure=int(figure), low=low and int(low), high=high and int(high))
        for species, figure, low, high in figures
    }
    return census


def match_areas(rng, caller, censuses):
    """Enlarges a zone of the smaller census, until it's within about 2% of the larger."""
    smaller, larger = sorted(censuses, key=lambda census: plain_census.read(census).area)
    gap = plain_census.read(larger).area * rng.uniform(0.978, 1.022) - plain_census.read(smaller).area
    name, block = rng.choice(list(smaller.items()))
    block.zones["z0"] += max(round(gap / 10**6), 0) * 10**6
    caller.enter(f"use {name}", "reopen", f"fix zone z0 {block.zones['z0'] // 10**6}", "close")


def check_censuses(caller, blocks, choices, seed):
    rng = random.Random(seed)
    names = rng.sample(choices, rng.randint(2, 5))
    cut = rng.randrange(1, len(names))
    censuses = [{name: blocks[name] for name in part} for part in (names[:cut], names[cut:])]
    match_areas(rng, caller, censuses)
    old, new = check_total(caller, f"old-{seed}", censuses[0]), check_total(caller, f"new-{seed}", censuses[1])

    reply = caller.send(f"compare old-{seed} new-{seed}")
    if abs(old.area - new.area) * 100 > 2 * max(old.area, new.area):
        assert reply[0].startswith("ERR conflict "), reply
    else:
        assert reply[0].startswith("OK "), reply
        check_details(reply, plain_census.comparison(old, new))

    for name, listed, census in zip(["old", "new"], censuses, [old, new]):
        enter_whole(rng, caller, f"whole-{name}-{seed}", list(listed))
        assert ask_of_wholes(caller, f"total whole-{name}-{seed}") == census.reply
    assert ask_of_wholes(caller, f"compare whole-old-{seed} whole-new-{seed}") == reply
    return old.reply + new.reply + reply


with server():
    caller, blocks = Caller(), {}
    reports = [check_survey(caller, blocks, seed) for seed in range(SURVEYS)]

printed = "\n".join(line for pair in reports for report in pair for line in report)
for phrase in PHRASES:
    assert phrase in printed, f"no report has {phrase!r}"

with server() as process:
    caller = Caller()
    for seed, (_, report) in enumerate(reports):
        assert caller.enter(f"use block-{seed}", "report") == report

    # Most censuses are of blocks that have ranges, or few would get a verdict.
    ranged = [name for name in blocks if plain_census.has_ranges(plain_census.zones_of(name, blocks[name]))]
    replies = [check_censuses(caller, blocks, ranged if seed % 4 else list(blocks), seed) for seed in range(SURVEYS)]
    printed = "\n".join(sum(replies, []))
    for phrase in CENSUS_PHRASES:
        assert phrase in printed, f"no total or comparison has {phrase!r}"

    process.terminate()
    assert process.wait(timeout=20) == 0, "the server didn't stop cleanly"
