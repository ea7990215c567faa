#!/usr/bin/env python3
"""Enters random surveys into the built server, and compares each report with a plain version of
the formulas in README.md. Then kills the server, and checks that the reports are the same."""
import math
import random
import re
import sys
from fractions import Fraction
from types import SimpleNamespace as Record

sys.dont_write_bytecode = True
from caller import Caller, clock, server

SIDES = ["left", "right"]
SPECIES = ["elephant", "topi", "zebra"]
FLIGHTS = {
    "am": Record(feet=300, seats={"left": ("asha", 150), "right": ("juma", 170)}),
    "pm": Record(feet=350, seats={"left": ("neema", 200), "right": ("asha", 140)}),
}


def t95(freedom):
    """Integrates Student's density out from 0 until it holds 47.5%."""
    scale = math.exp(math.lgamma((freedom + 1) / 2) - math.lgamma(freedom / 2))
    scale /= math.sqrt(freedom * math.pi)
    t, mass, step = 0, 0, 0.0002
    while mass < 0.475:
        mass += step * scale * (1 + (t + step / 2) ** 2 / freedom) ** (-(freedom + 1) / 2)
        t += step
    return t


def nearest(fraction):
    return math.floor(fraction + Fraction(1, 2))


def fly(rng, caller, name, zone, species_here):
    """Enters a random strip, and returns its ground in square meters and its herds."""
    flight_name = rng.choice(list(FLIGHTS))
    flight, km, seconds = FLIGHTS[flight_name], rng.randint(5, 40), rng.randint(100, 400)
    heights = [rng.randint(250, 400) for _ in range(rng.randint(1, 9))]
    caller.enter(f"strip {name}", f"{zone} {flight_name} {km} {clock(seconds)}")
    caller.enter(" ".join(map(str, heights)))

    seeing = {side: set(range(seconds)) for side in SIDES}
    for _ in range(rng.randint(0, 3)):
        side, start = rng.choice(SIDES), rng.randrange(seconds - 30)
        end = start + rng.randint(1, 30)
        caller.enter(f"{side} {clock(start)} {clock(end)}")
        seeing[side] -= set(range(start, end))
    caller.enter("done")

    herds = []
    for _ in range(rng.choice([0, 2, 6, 12])):
        side, species = rng.choice(SIDES), rng.choice(species_here)
        spoken = rng.choice([1, 4, 10, 11, 30, 200])
        photo = round(spoken * rng.uniform(0.8, 1.8)) if rng.random() < 0.4 else None
        line = f"{side} {clock(rng.choice(sorted(seeing[side])))} {species} {spoken}"
        caller.enter(line if photo is None else f"{line} photo {photo}")
        observer = flight.seats[side][0]
        herds.append(Record(species=species, observer=observer, spoken=spoken, photo=photo))
    caller.enter("done")

    ground = 0
    for side in SIDES:
        feet = sum(heights[second * len(heights) // seconds] for second in seeing[side])
        ground += math.ceil(Fraction(flight.seats[side][1] * feet * km * 1000, flight.feet * seconds))
    return Record(ground=ground, herds=herds)


def expected(zones, species):
    """Returns a species' estimate, and the ends of its range."""
    def herds_on(strip):
        return [herd for herd in strip.herds if herd.species == species]

    def is_guess(herd):
        return herd.photo is None and herd.spoken > 10

    placed = [
        (herd, Fraction(zone.area, sum(strip.ground for strip in zone.strips)))
        for zone in zones for strip in zone.strips for herd in herds_on(strip)
    ]
    factors, parts = {}, []
    for observer in {herd.observer for herd, _ in placed}:
        own = [(herd, scale) for herd, scale in placed if herd.observer == observer]
        pairs = [herd for herd, _ in own if herd.photo is not None and herd.spoken > 10]
        if len(pairs) < 3:
            continue
        spoken = sum(herd.spoken for herd in pairs)
        factor = factors[observer] = Fraction(sum(herd.photo for herd in pairs), spoken)
        scatter = sum((herd.photo / herd.spoken - factor) ** 2 for herd in pairs) / (len(pairs) - 1)
        guesses = [herd.spoken * scale for herd, scale in own if is_guess(herd)]
        of_factor = scatter * sum(herd.spoken**2 for herd in pairs) / spoken**2
        variance = of_factor * sum(guesses) ** 2 + scatter * sum(guess**2 for guess in guesses)
        parts.append((variance, len(pairs) - 1))

    def animals(herd):
        if is_guess(herd):
            return nearest(herd.spoken * factors.get(herd.observer, 1))
        return herd.spoken if herd.photo is None else herd.photo

    totals, missed = [], 0
    mean_group = max(1, sum(animals(herd) for herd, _ in placed) / len(placed))
    for zone in zones:
        y = [sum(map(animals, herds_on(strip))) for strip in zone.strips]
        z = [strip.ground for strip in zone.strips]
        n, scale, density = len(y), Fraction(zone.area, sum(z)), Fraction(sum(y), sum(z))
        totals.append(sum(y) * scale)
        spread = sum((a - density * b) ** 2 for a, b in zip(y, z)) * n / (n - 1)
        parts.append((scale**2 * max(spread, sum(y)), n - 1))
        missed += (3 * mean_group * scale) ** 2 if sum(y) == 0 else 0

    total, variance = sum(totals), sum(size for size, _ in parts)
    t = math.sqrt(sum(size * t95(freedom) ** 2 for size, freedom in parts) / variance)
    stretch = math.exp(t * math.sqrt(math.log(1 + variance / total**2)))
    certain = sum(animals(herd) for herd, _ in placed if not is_guess(herd))
    high = total + math.sqrt((total * stretch - total) ** 2 + missed)
    return sum(map(nearest, totals)), max(total / stretch, certain), high


def check_survey(caller, seed):
    rng = random.Random(seed)
    caller.enter(f"new block-{seed}")
    for name, flight in FLIGHTS.items():
        seats = " ".join(f"{observer} {width}" for observer, width in flight.seats.values())
        caller.enter(f"flight {name} {flight.feet} {seats}")

    zones = []
    for z in range(1 + seed % 3):
        km2 = rng.randint(500, 3000)
        caller.enter(f"zone z{z} {km2}")
        strips = [fly(rng, caller, f"{z}-{i}", f"z{z}", SPECIES[z:]) for i in range(rng.randint(5, 15))]
        zones.append(Record(area=km2 * 10**6, strips=strips))

    report = caller.enter("close")
    found = re.findall(r"(\w+): about (\d+), 95% range (\d+) to (\d+)", "\n".join(report))
    seen = {herd.species for zone in zones for strip in zone.strips for herd in strip.herds}
    assert [row[0] for row in found] == sorted(seen), report
    for species, *figures in found:
        estimate, low, high = map(int, figures)
        want = expected(zones, species)
        assert estimate == want[0], (seed, species, figures, want)
        # The server's t has three decimals, and it rounds the ends to whole animals.
        for got, end in zip([low, high], want[1:]):
            assert abs(got - end) <= 1 + end * 0.002, (seed, species, figures, want)
    return report


with server():
    caller = Caller()
    reports = [check_survey(caller, seed) for seed in range(9)]

with server() as process:
    caller = Caller()
    for seed, report in enumerate(reports):
        assert caller.enter(f"use block-{seed}", "report") == report
    process.terminate()
    assert process.wait(timeout=20) == 0, "the server didn't stop cleanly"
