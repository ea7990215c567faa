#!/usr/bin/env python3
"""Enters random surveys into the built server, and compares every line of each report with the
plain version in plain.py. Each is then reopened, corrected and compared again. Last, it kills the
server, and checks that the reports are the same."""
import random
import re
import sys
from types import SimpleNamespace as Record

sys.dont_write_bytecode = True
import plain
from caller import Caller, clock, server

SURVEYS = int(sys.argv[1]) if len(sys.argv) > 1 else 100
SIDES = ["left", "right"]
SPECIES = ["elephant", "topi", "zebra"]
FLIGHTS = {
    "am": Record(feet=300, seats={"left": ("asha", 150), "right": ("juma", 170)}),
    "pm": Record(feet=350, seats={"left": ("neema", 200), "right": ("asha", 140)}),
}

# The surveys have to bring out each of these, or agreeing on them would show nothing.
PHRASES = [
    "both sides blind", "No ground was searched", "More ground was searched", "No error ranges",
    "No animals were seen", "95% range", " sightings, so there may", "held most of the animals",
    "uncorrected", "photographs\n", "mostly smaller", "mostly larger", "a gathering",
    "which needs", "has had the least", "narrow the ranges by about", "was too blind", "were too blind",
]


def flight_line(name, flight):
    seats = " ".join(f"{observer} {width}" for observer, width in flight.seats.values())
    return f"flight {name} {flight.feet} {seats}"


def sight(rng, caller, strip, species):
    """Enters a random sighting, unless the side that's drawn was blind throughout."""
    side = rng.choice(SIDES)
    if seconds := plain.seconds_seeing(strip, side):
        spoken = rng.choice([1, 4, 10, 11, 30, 200] * 4 + [3000])
        photo = round(spoken * rng.uniform(0.8, 1.8)) if rng.random() < 0.4 else None
        if rng.random() < 0.05:
            photo = 0
        line = f"{side} {clock(rng.choice(seconds))} {species} {spoken}"
        reply = caller.enter(line if photo is None else f"{line} photo {photo}")
        number = int(re.match(r"OK Noted sighting (\d+):", reply[0])[1])
        strip.sightings[number] = Record(side=side, species=species, spoken=spoken, photo=photo)


def fly(rng, caller, name, zone, species_here):
    """Enters a random strip, and returns it."""
    strip = Record(
        zone=zone, flight=rng.choice(list(FLIGHTS)), km=rng.randint(5, 40),
        seconds=rng.randint(100, 400), blind=[], sightings={},
        heights=[rng.randint(250, 400) for _ in range(rng.randint(1, 9))],
    )
    caller.enter(f"strip {name}", f"{zone} {strip.flight} {strip.km} {clock(strip.seconds)}")
    caller.enter(" ".join(map(str, strip.heights)))

    for _ in range(rng.randint(0, 3)):
        start = rng.randrange(strip.seconds - 30)
        strip.blind.append((rng.choice(SIDES), start, start + rng.randint(1, 30)))
    strip.blind += [(side, 0, strip.seconds) for side in rng.choice([[]] * 18 + [["left"], SIDES])]
    if rng.random() < 0.1:  # Fog leaves about a tenth of the time.
        strip.blind += [(side, rng.randrange(strip.seconds // 5), strip.seconds) for side in SIDES]
    caller.enter(*(f"{side} {clock(start)} {clock(end)}" for side, start, end in strip.blind), "done")

    for _ in range(rng.choice([0, 2, 6, 12]) if species_here else 0):
        sight(rng, caller, strip, rng.choice(species_here))
    caller.enter("done")
    return strip


def enter_block(rng, caller, seed):
    block = Record(zones={}, flights=dict(FLIGHTS), strips={})
    caller.enter(f"new block-{seed}", *(flight_line(*entry) for entry in FLIGHTS.items()))
    strip_counts = rng.choice([range(5, 16), range(5, 16), [0, 0, 1, 3, 4, 5, 6], [6, 29, 30, 33]])
    species = [] if rng.random() < 0.1 else SPECIES
    for z in range(1 + seed % 3):
        km2 = rng.randint(1, 50) if rng.random() < 0.15 else rng.randint(500, 3000)
        caller.enter(f"zone z{z} {km2}")
        block.zones[f"z{z}"] = km2 * 10**6
        for i in range(rng.choice(strip_counts)):
            # The server takes strips in the order of their names.
            block.strips[f"{z}-{i:02}"] = fly(rng, caller, f"{z}-{i:02}", f"z{z}", species[z:])
    return block


def go_through_again(rng, caller, block, name):
    """Changes each of a strip's answers, or keeps it."""
    strip = block.strips[name]
    caller.enter(f"fix strip {name}")
    if rng.random() < 0.5:
        strip.zone, strip.flight = rng.choice(list(block.zones)), rng.choice(list(block.flights))
        strip.km, strip.seconds = rng.randint(5, 40), strip.seconds + rng.randint(0, 50)
        caller.enter(f"{strip.zone} {strip.flight} {strip.km} {clock(strip.seconds)}")
    else:
        caller.enter("done")

    if rng.random() < 0.5:
        strip.heights = [rng.randint(250, 400) for _ in range(rng.randint(1, 9))]
        caller.enter(" ".join(map(str, strip.heights)))
    else:
        caller.enter("done")

    if strip.blind and rng.random() < 0.5:
        side, start, end = removed = rng.choice(strip.blind)
        strip.blind = [period for period in strip.blind if period != removed]
        caller.enter(f"remove {side} {clock(start)} {clock(end)}")
    caller.enter("done")

    for number in list(strip.sightings):
        if rng.random() < 0.3:
            del strip.sightings[number]
            caller.enter(f"remove {number}")
    if rng.random() < 0.5:
        sight(rng, caller, strip, rng.choice(SPECIES))
    caller.enter("done")


def make_corrections(rng, caller, block):
    zone, km2 = rng.choice(list(block.zones)), rng.randint(500, 3000)
    block.zones[zone] = km2 * 10**6
    block.flights["am"] = Record(feet=320, seats={"left": ("juma", 160), "right": ("neema", 180)})
    caller.enter("reopen", f"fix zone {zone} {km2}", "fix " + flight_line("am", block.flights["am"]))

    for name, strip in list(block.strips.items()):
        for number, seen in strip.sightings.items():
            if rng.random() < 0.1:
                seen.photo = rng.choice([None, 0, 2 * seen.spoken])
                caller.enter(f"photo {name} {number} {'none' if seen.photo is None else seen.photo}")
        if rng.random() < 0.05:
            del block.strips[name]
            caller.enter(f"drop strip {name}")
        elif rng.random() < 0.2:
            go_through_again(rng, caller, block, name)


def agrees(line, want):
    if isinstance(want, str):
        return line == want

    # The server's t has three decimals, and it rounds the ends to whole animals.
    if found := re.fullmatch(r"(.*)95% range (\d+) to (\d+)", line):
        ends = [(int(found[2]), want.low), (int(found[3]), want.high)]
        return found[1] == want.start and all(abs(got - end) <= 1 + end * 0.002 for got, end in ends)

    found = re.fullmatch(
        r"Next flight: (\w+), where searching another (.*) should narrow the ranges"
        r" by (?:about (\d+)%|less than 1%)\.",
        line,
    )
    if not found or found[2] != want.added:
        return False
    percent, best = 100 * want.gains[found[1]], 100 * max(want.gains.values())
    is_right_gain = abs(int(found[3]) - percent) <= 0.6 if found[3] else percent <= 1.1
    return is_right_gain and percent >= best - 0.1


def close_and_compare(caller, block, seed):
    report = caller.enter("close")
    lines, wanted = [line.removeprefix("  ") for line in report[1:]], plain.report(block)
    for line, want in zip(lines, wanted):
        assert agrees(line, want), f"survey {seed} has\n{line}\nin place of\n{want}"
    assert len(lines) == len(wanted), (seed, lines, wanted)
    return report


def check_survey(caller, seed):
    rng = random.Random(seed)
    block = enter_block(rng, caller, seed)
    first = close_and_compare(caller, block, seed)
    make_corrections(rng, caller, block)
    return first, close_and_compare(caller, block, seed)


with server():
    caller = Caller()
    reports = [check_survey(caller, seed) for seed in range(SURVEYS)]

printed = "\n".join(line for pair in reports for report in pair for line in report)
for phrase in PHRASES:
    assert phrase in printed, f"no report has {phrase!r}"

with server() as process:
    caller = Caller()
    for seed, (_, report) in enumerate(reports):
        assert caller.enter(f"use block-{seed}", "report") == report
    process.terminate()
    assert process.wait(timeout=20) == 0, "the server didn't stop cleanly"
