"""A plain version of the report, from README.md and NOTES.md. It's for reference.py.

A block has zones (name: square meters), flights and strips, as they were entered."""
import functools
import itertools
import math
from fractions import Fraction
from types import SimpleNamespace as Record


@functools.cache
def t95(freedom):
    """Integrates Student's density out from 0 until it holds 47.5%."""
    scale = math.exp(math.lgamma((freedom + 1) / 2) - math.lgamma(freedom / 2))
    scale /= math.sqrt(freedom * math.pi)
    t, mass, step = 0, 0, 0.0002
    while mass < 0.475:
        mass += step * scale * (1 + (t + step / 2) ** 2 / freedom) ** (-(freedom + 1) / 2)
        t += step
    return t


def nearest(fraction):
    return math.floor(fraction + Fraction(1, 2))


def fixed(number, places):
    """Python would round an exact half, such as 1.125, to the even digit."""
    return f"{nearest(Fraction(float(number)) * 10**places) / 10**places:.{places}f}"


def counted(count, one, many=None):
    return f"{count} {one if count == 1 else many or one + 's'}"


def km2(square_meters):
    return f"{nearest(Fraction(square_meters, 1000)) / 1000:.3f}".rstrip("0").rstrip(".") + " km2"


def seconds_seeing(strip, side):
    blind = {second for at, start, end in strip.blind if at == side for second in range(start, end)}
    return [second for second in range(strip.seconds) if second not in blind]


def ground(strip, flight):
    total = 0
    for side, (_, width) in flight.seats.items():
        feet = sum(
            strip.heights[second * len(strip.heights) // strip.seconds]
            for second in seconds_seeing(strip, side)
        )
        total += math.ceil(Fraction(width * feet * strip.km * 1000, flight.feet * strip.seconds))
    return total


def zone_of(block, name):
    strips = []
    for strip in block.strips.values():
        flight = block.flights[strip.flight]
        if strip.zone == name:
            herds = [
                Record(**vars(seen), observer=flight.seats[seen.side][0])
                for seen in strip.sightings.values()
            ]
            clear = sum(len(seconds_seeing(strip, side)) for side in flight.seats)
            counts = clear >= Fraction(2 * strip.seconds, 10)
            strips.append(Record(ground=ground(strip, flight), herds=herds, counts=counts))

    searched = [strip for strip in strips if strip.ground > 0]
    total, area = sum(strip.ground for strip in strips), block.zones[name]
    largest = max((strip.ground for strip in strips), default=0)
    return Record(
        name=name, area=area, strips=searched, blind=len(strips) - len(searched), ground=total,
        scale=Fraction(area, total) if total else None,
        toward_five=sum(strip.counts for strip in strips),
        toward_thirty=sum(strip.counts and strip.ground >= Fraction(largest, 10) for strip in strips),
    )


# ## One species


def is_guess(herd):
    return herd.photo is None and herd.spoken > 10


def correct(observer, placed):
    """Returns the factor for one observer's guesses, its variance, and the report's words on it."""
    own = [(herd, scale) for herd, scale in placed if herd.observer == observer]
    pairs = [herd for herd, _ in own if herd.photo is not None and herd.spoken > 10]
    guesses = [herd.spoken for herd, _ in own if is_guess(herd)]
    words = f"  {observer}: {counted(len(guesses), 'large guess', 'large guesses')}"
    with_animals = [herd for herd in pairs if herd.photo >= 1]
    if len(with_animals) < 3:
        words += f" uncorrected ({len(with_animals)} of 3 photographs), and no range covers that error"
        return Record(factor=1, parts=[], lines=[words] if guesses else [])

    spoken = sum(herd.spoken for herd in pairs)
    factor = Fraction(sum(herd.photo for herd in pairs), spoken)
    scatter = sum((herd.photo / herd.spoken - factor) ** 2 for herd in pairs) / (len(pairs) - 1)
    scaled = [herd.spoken * scale for herd, scale in own if is_guess(herd)]
    of_factor = scatter * sum(herd.spoken**2 for herd in pairs) / spoken**2
    variance = of_factor * sum(scaled) ** 2 + scatter * sum(guess**2 for guess in scaled)

    words += f" multiplied by {fixed(factor, 2)}, from {len(pairs)} photographs"
    smaller = [guess for guess in guesses if all(guess < herd.spoken for herd in with_animals)]
    larger = [guess for guess in guesses if all(guess > herd.spoken for herd in with_animals)]
    if len(smaller) > len(guesses) / 2:
        words += ", but mostly smaller than any of those, and no range covers that error"
    elif sum(larger) > sum(guesses) / 2:
        words += ", but mostly larger than any of those, and no range covers that error"
    return Record(factor=factor, parts=[(variance, len(pairs) - 1)], lines=[words] if guesses else [])


@functools.cache
def freedom_of(shares):
    """A zone's degrees of freedom, from each strip's share of its searched ground."""
    pairs = itertools.permutations([h**2 / (1 - h) for h in shares], 2)
    return nearest(1 / (sum(h**2 for h in shares) + sum(a * b for a, b in pairs)))


def estimate(zones, species):
    """Returns a species' figure, the lines under it, and a function that gives its range."""
    def herds_on(strip):
        return [herd for herd in strip.herds if herd.species == species]

    placed = [(herd, zone.scale) for zone in zones for strip in zone.strips for herd in herds_on(strip)]
    corrections = {
        observer: correct(observer, placed) for observer in {herd.observer for herd, _ in placed}
    }

    def animals(herd):
        if is_guess(herd):
            return nearest(herd.spoken * corrections[herd.observer].factor)
        return herd.spoken if herd.photo is None else herd.photo

    counts = {zone.name: [sum(map(animals, herds_on(strip))) for strip in zone.strips] for zone in zones}
    totals = {zone.name: sum(counts[zone.name]) * zone.scale for zone in zones if zone.strips}
    lines = [
        f"  {name}: about {nearest(total)}, from {sum(counts[name])} on the strips"
        for name, total in totals.items()
    ]

    sizes = sorted((animals(herd) for herd, _ in placed if herd.photo != 0), reverse=True)
    sightings = {
        zone.name: sum(herd.photo != 0 for strip in zone.strips for herd in herds_on(strip)) for zone in zones
    }
    figure = sum(map(nearest, totals.values()))

    def allowance(zone):
        return 3 * zone.scale * max(1, Fraction(sum(sizes), len(sizes)) if sizes else 0)

    tenth = len(sizes) // 10
    more = "so there may be more than these figures show"
    if len(sizes) < 20:
        lines.append(f"  only {counted(len(sizes), 'sighting')}, {more}")
    elif sum(sizes[:tenth]) > sum(sizes[tenth:]):
        lines.append(f"  {tenth} of {len(sizes)} herds held most of the animals, {more}")
    for zone in zones:
        if len(sizes) >= 20 and 1 <= sightings[zone.name] <= 19 and allowance(zone) > Fraction(figure, 5):
            lines.append(f"  only {counted(sightings[zone.name], 'sighting')} in {zone.name}, {more}")
    for observer in dict.fromkeys(herd.observer for herd, _ in placed):
        lines += corrections[observer].lines

    def ends(flown_again=None, added_ground=0):
        parts, missed = [part for each in corrections.values() for part in each.parts], 0
        for zone in zones:
            growth = 1 + Fraction(added_ground, zone.ground) if zone is flown_again else 1
            y, z = counts[zone.name], [strip.ground for strip in zone.strips]
            shares = tuple(each / sum(z) for each in z)
            spread = sum((a - h * sum(y)) ** 2 / (1 - h) for a, h in zip(y, shares))
            freedom = math.floor((freedom_of(shares) + 1) * growth) - 1
            parts.append((zone.scale**2 * max(spread, sum(y)) / growth, freedom))
            if sum(y) == 0 or sightings[zone.name] < 20:
                missed += (allowance(zone) / growth) ** 2

        total, variance, stretch = sum(totals.values()), sum(size for size, _ in parts), 1
        if variance > 0:
            t = math.sqrt(sum(size * t95(freedom) ** 2 for size, freedom in parts) / variance)
            stretch = math.exp(t * math.sqrt(math.log(1 + variance / total**2)))
        certain = sum(animals(herd) * min(scale, 1) for herd, scale in placed if not is_guess(herd))
        return max(total / stretch, certain), total + math.sqrt((total * stretch - total) ** 2 + missed)

    return Record(figure=figure, lines=lines, ends=ends)


# ## The report


def ground_lines(zones):
    lines = [
        f"zone {zone.name}: {counted(len(zone.strips), 'strip')} searched {km2(zone.ground)}"
        f" of {km2(zone.area)} ({fixed(100 * zone.ground / zone.area, 1)}%)"
        for zone in zones
    ]
    for zone in zones:
        if zone.blind:
            lines.append(f"Left out of {zone.name}: {counted(zone.blind, 'strip')} with both sides blind throughout.")
        if too_blind := sum(not strip.counts for strip in zone.strips):
            lines.append(f"In {zone.name}, {counted(too_blind, 'strip was', 'strips were')} too blind to count toward the five.")
        if not zone.strips:
            lines.append(f"No ground was searched in {zone.name}, so its animals are missing from the estimates.")
        if zone.ground > zone.area:
            lines.append(f"More ground was searched than {zone.name} has. Unless it was flown again, check its area.")
        if zone.toward_thirty < 30 <= zone.toward_five:
            too_small = counted(zone.toward_five - zone.toward_thirty, "strip was", "strips were")
            lines.append(f"In {zone.name}, {too_small} too small to count toward the thirty.")
    return lines


def least_searched(zones):
    return min(zones, key=lambda zone: (Fraction(zone.ground, zone.area), -zone.area))


def report(block):
    """Returns the report's lines. One that depends on Student's t is a record of its figures."""
    zones = [zone_of(block, name) for name in block.zones]
    short = [zone for zone in zones if zone.toward_five < 5]
    seen = {each.species for strip in block.strips.values() for each in strip.sightings.values()}
    estimates = {species: estimate(zones, species) for species in sorted(seen)}

    lines = ground_lines(zones)
    if short:
        have = ", ".join(f"{zone.name} has {zone.toward_five}" for zone in short)
        lines.append(f"No error ranges: it takes 5 strips in every zone to judge how much counts vary, and {have}.")
    if not seen:
        lines.append("No animals were seen. That doesn't show that there are none.")

    for species, found in estimates.items():
        start = f"{species}: about {found.figure}, "
        if short:
            lines.append(start + "no error range")
        else:
            low, high = found.ends()
            lines.append(Record(start=start, low=min(low, found.figure), high=max(high, found.figure), end=""))
        lines += found.lines

    if short:
        zone = least_searched(short)
        return lines + [f"Next flight: {zone.name}, which needs {counted(5 - zone.toward_five, 'more strip')}."]
    if not seen:
        return lines + [f"Next flight: {least_searched(zones).name}, which has had the least of its ground searched."]

    if thin := ", ".join(zone.name for zone in zones if zone.toward_thirty < 30):
        lines.append(
            "No range covers a gathering that every strip missed."
            f" That's a real risk with under 30 strips, as in {thin}."
        )

    def gain(found, zone):
        (low, high), (new_low, new_high) = found.ends(), found.ends(zone, added)
        return 1 - (new_high - new_low) / (high - low)

    added = sum(zone.ground for zone in zones) // len({strip.flight for strip in block.strips.values()})
    gains = {zone.name: sum(gain(found, zone) for found in estimates.values()) / len(seen) for zone in zones}
    return lines + [Record(added=km2(added), gains=gains)]
