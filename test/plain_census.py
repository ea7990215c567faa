"""A plain version of totals and comparisons, from README.md and NOTES.md. It's for reference.py.

A census maps each of its blocks' names to the block."""
import math
from decimal import Decimal
from fractions import Fraction
from types import SimpleNamespace as Record

import plain


def zones_of(name, block):
    """Names each zone and observer after the block, so that several can be treated as one."""
    zones = [plain.zone_of(block, zone) for zone in block.zones]
    for zone in zones:
        zone.name = f"{zone.name} of {name}"
        for strip in zone.strips:
            for herd in strip.herds:
                herd.observer = f"{name}/{herd.observer}"
    return zones


def herds(zones, species=None):
    return [
        (herd, zone.scale) for zone in zones for strip in zone.strips for herd in strip.herds
        if species in (None, herd.species)
    ]


def species_in(zones):
    return sorted({herd.species for herd, _ in herds(zones)})


def has_ranges(zones):
    return all(zone.toward_five >= 5 for zone in zones)


def read(census):
    blocks = {name: zones_of(name, block) for name, block in census.items()}
    zones = sum(blocks.values(), [])
    prints_ranges = [each for each in [zones, *blocks.values()] if has_ranges(each) and herds(each)]
    thin = [
        zone.name for zone in zones
        if zone.toward_thirty < 30 and any(zone in each for each in prints_ranges)
    ]
    return Record(blocks=blocks, zones=zones, thin=thin, area=sum(zone.area for zone in zones if zone.strips))


def cautions(zones, thin):
    lines = plain.ground_lines(zones)[len(zones):]
    if short := ", ".join(f"{zone.name} has {zone.toward_five}" for zone in zones if zone.toward_five < 5):
        lines.append(f"No error ranges: it takes 5 strips in every zone to judge how much counts vary, and {short}.")
    if thin:
        lines.append(
            "No range covers a gathering that every strip missed."
            f" That's a real risk with under 30 strips, as in {', '.join(thin)}."
        )
    if not herds(zones):
        lines.append("No animals were seen. That doesn't show that there are none.")
    return lines


def warnings(name, zones, species):
    lines = plain.estimate(zones, species).lines if herds(zones, species) else []
    lines = [line.replace(f"{name}/", "").replace(f" of {name},", ",") for line in lines]
    return [line for line in lines if "may be more" in line or "no range covers" in line]


def printed_ends(found):
    low, high = found.ends()
    return min(math.floor(low), found.figure), max(math.ceil(high), found.figure)


def total(census):
    """Returns the lines of a total. One with a range is a record of its figures."""
    lines = cautions(census.zones, census.thin)
    for species in species_in(census.zones):
        found = plain.estimate(census.zones, species)
        thousandths = plain.nearest(Fraction(found.figure * 10**9, census.area))
        start, end = f"{species}: about {found.figure}, ", f", {thousandths // 1000}.{thousandths % 1000:03} per km2"
        if has_ranges(census.zones):
            low, high = printed_ends(found)
            own = [plain.estimate(zones, species) for zones in census.blocks.values() if herds(zones, species)]
            low = max(low, sum(printed_ends(block)[0] for block in own))
            high = max(high, *(printed_ends(block)[1] + found.figure - block.figure for block in own))
            lines.append(Record(start=start, low=low, high=high, end=end))
        else:
            lines.append(start + "no error range" + end)

        for name, zones in census.blocks.items():
            seen = herds(zones, species)
            lines.append(f"  {name}: " + (f"about {plain.estimate(zones, species).figure}" if seen else "none seen"))
            lines += ["  " + line for line in warnings(name, zones, species)]
    return lines


def uncorrected(zones, species):
    placed = herds(zones, species)
    photographers = [herd.observer for herd, _ in placed if herd.spoken > 10 and herd.photo]
    return sum(
        herd.spoken * scale for herd, scale in placed
        if plain.is_guess(herd) and photographers.count(herd.observer) < 3
    )


def change(old, new):
    def stretch(*ratios):
        return sum((Decimal(top) / bottom).ln() ** 2 for top, bottom in ratios).sqrt().exp()

    a, b = old.figure, new.figure
    percent = Decimal(100 * b) / a
    bottom = math.floor(round(percent / stretch((b, new.low), (old.high, a)), 15)) - 100
    top = math.ceil(round(percent * stretch((new.high, b), (a, old.low)), 15)) - 100
    middle = plain.nearest(Fraction(100 * b, a)) - 100
    verdict = "rose" if bottom > 0 else "fell" if top < 0 else "no clear change"
    return f"{middle:+}%, 95% range {bottom:+}% to {top:+}%: {verdict}".replace("+0%", "0%")


def comparison(old, new):
    """Each census also has `printed`, the figure and ends of each species in the server's total."""
    blocks, zones = old.blocks | new.blocks, old.zones + new.zones
    lines = cautions(zones, old.thin + new.thin)
    for species in species_in(zones):
        a, b = (census.printed.get(species, Record(figure=0, low=0)) for census in (old, new))
        if short := [name for name in blocks if not has_ranges(blocks[name])]:
            verdict = f"can't be judged: too few strips in {', '.join(short)}"
        elif a.low == 0 or b.low == 0:
            verdict = "can't be judged: too few seen"
        elif 5 * uncorrected(old.zones, species) > a.figure or 5 * uncorrected(new.zones, species) > b.figure:
            guessed = [name for name in blocks if uncorrected(blocks[name], species)]
            verdict = f"can't be judged: uncorrected guesses in {', '.join(guessed)}"
        else:
            verdict = change(a, b)

        lines.append(f"{species}: {a.figure} to {b.figure}, {verdict}")
        if warning := [name for name in blocks if warnings(name, blocks[name], species)]:
            lines.append(f"  see the warnings in {', '.join(warning)}")
        unseen = [name for name in blocks if not herds(blocks[name], species)]
        if unseen and verdict.endswith((": rose", ": fell")):
            lines.append(f"  none seen in {', '.join(unseen)}, so check the species' names there")
    return lines
