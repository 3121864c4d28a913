#!/usr/bin/env python3
"""Streams random panels into the built server from many booths at once, kills and restarts it, and
compares every report with a plain model in exact fractions."""
import math
import random
from fractions import Fraction
from functools import cache
from itertools import groupby
from statistics import mean

from support.client import Client, Server, Tasting, taste_in_booths


# The model

def stretch(presses, stop):
    """Returns the sensation that's held at the middle of each percent of the mouthful."""
    start = presses[0][0]
    held, waiting = [], presses[::-1]
    for moment in range(100):
        while waiting and 200 * (waiting[-1][0] - start) <= (2 * moment + 1) * (stop - start):
            _, sensation = waiting.pop()
        held.append(sensation)
    return held


class Recipe:
    def __init__(self, name, sensations, tastings_by_taster):
        self.name = name
        self.tastings = tastings_by_taster
        self.tasters = n = len(tastings_by_taster)
        self.votes = [dict.fromkeys(sensations, Fraction(0)) for _ in range(100)]
        for repeats in tastings_by_taster.values():
            for votes, choices in zip(self.votes, zip(*(stretch(*each) for each in repeats))):
                for sensation in set(choices):
                    votes[sensation] += Fraction(choices.count(sensation), len(choices))

        p = Fraction(1, len(sensations))
        odds = [math.comb(n, k) * p**k * (1 - p) ** (n - k) for k in range(n + 1)]
        self.threshold = next(k for k in range(n + 2) if sum(odds[k:]) < Fraction(5, 100))

    def clears(self, moment, sensation):
        return self.votes[moment][sensation] >= self.threshold

    def dominates(self, moment, sensation):
        votes = self.votes[moment]
        return self.clears(moment, sensation) and votes[sensation] == max(votes.values())

    def leads(self, other, moment, sensation):
        if not self.clears(moment, sensation) or other.tasters == 0:
            return False
        a, b = self.votes[moment][sensation], other.votes[moment][sensation]
        pooled = (a + b) / (self.tasters + other.tasters)
        h = Fraction(1, self.tasters) + Fraction(1, other.tasters)
        gap = a / self.tasters - b / other.tasters
        return gap - h / 2 > 1.96 * math.sqrt(pooled * (1 - pooled) * h)

    def shares(self, moment):
        line = str(moment)
        for sensation, votes in sorted(self.votes[moment].items(), key=lambda pair: -pair[1]):
            if self.clears(moment, sensation):
                tenths = math.floor(1000 * votes / self.tasters + Fraction(1, 2))
                line += f" {sensation}={tenths / 10:.1f}"
        return line


def spans(sensations, remark_at):
    """Returns a line for each run of moments with the same remark, leaving out those with none."""
    found = []
    for sensation in sensations:
        for remark, run in groupby(range(100), lambda moment: remark_at(moment, sensation)):
            moments = list(run)
            if remark is not None:
                found.append((moments[0], f"{moments[0]} {moments[-1] + 1} {sensation}{remark}"))
    return [line for _, line in sorted(found, key=lambda pair: pair[0])]


def listing(lines, *recipes):
    tasters = ",".join(str(recipe.tasters) for recipe in recipes)
    thresholds = ",".join(str(recipe.threshold) for recipe in recipes)
    return [f"OK {len(lines)} tasters={tasters} threshold={thresholds}"] + lines


def expected_reports(session, sensations, first, second):
    def leader_at(moment, sensation):
        for one, other in [(first, second), (second, first)]:
            if one.leads(other, moment, sensation):
                return f" {one.name}"

    differences = listing(spans(sensations, leader_at), first, second)
    reports = {f"COMPARE {session} {first.name} {second.name}": differences}
    for recipe in [first, second]:
        sequence = spans(sensations, lambda *at: "" if recipe.dominates(*at) else None)
        reports[f"SEQUENCE {session} {recipe.name}"] = listing(sequence, recipe)
        shares = [recipe.shares(moment) for moment in range(100)]
        reports[f"SHARES {session} {recipe.name}"] = listing(shares, recipe)
        reports[f"TIMING {session} {recipe.name}"] = expected_timing(recipe)
    return reports


def rounded(number, places):
    units = math.floor(number * 10**places + Fraction(1, 2))
    return f"{units // 10**places}.{units % 10**places:0{places}}"


def expected_timing(recipe):
    phases = {"wait": lambda presses, stop: presses[0][0], "mouthful": lambda presses, stop: stop - presses[0][0]}
    lines = []
    for phase, length in phases.items() if recipe.tasters else []:
        seconds = [[Fraction(length(*each), 1000) for each in repeats] for repeats in recipe.tastings.values()]
        figures = {"average": mean(map(mean, seconds)), "shortest": min(map(min, seconds)), "longest": max(map(max, seconds))}
        lines.append(phase + "".join(f" {name}={rounded(figure, 2)}" for name, figure in figures.items()))
    return [f"OK {len(lines)} tasters={recipe.tasters} tastings={sum(map(len, recipe.tastings.values()))}"] + lines


def exchange_pairs(first, second):
    first, second = list(first), list(second)
    for i, pair in enumerate(zip(first, second)):
        second[i], first[i] = pair
    return first, second


def exchange_votes(first, second):
    """With equal repeats, this gives the same verdicts, and needs no pairs."""
    return second, first


def average_apart(first, second):
    return mean(Fraction(sum(a != b for a, b in zip(stretch(*one), stretch(*other)))) for one, other in zip(first, second))


def expected_verdict(sensations, control, recipe, exchange=exchange_pairs):
    """Returns the lines for one recipe named, searching every swap again in each round."""
    real = {each: (control.tastings[each], recipe.tastings[each]) for each in control.tastings.keys() & recipe.tastings.keys()}
    swapped = {each: exchange(*both) for each, both in real.items()}
    tasters = sorted(real, key=lambda each: (-average_apart(*real[each]), each))
    n = len(tasters)
    among = lambda tastings, side, some: Recipe("", sensations, {each: tastings[each][side] for each in some})
    threshold = among(real, 0, tasters).threshold
    groups = [[among(tastings, side, tasters[i::12]) for tastings in (real, swapped) for side in (0, 1)]
              for i in range(min(n, 12))]

    vote = math.lcm(*range(1, 17))  # Whole numbers are much faster than fractions.

    @cache
    def ahead_by_swap(votes_by_group):
        swaps = [(0, 0)]
        for a, b, swapped_a, swapped_b in votes_by_group:
            swaps = [(x + a, y + b) for x, y in swaps] + [(x + swapped_a, y + swapped_b) for x, y in swaps]
        ahead = lambda x, y: x > y and (x - y) ** 2 >= n * vote**2 and x >= threshold * vote
        return [(control.name, x - y) if ahead(x, y) else (recipe.name, y - x) if ahead(y, x) else (None, 0)
                for x, y in swaps]

    cells = {(moment, sensation): ahead_by_swap(tuple(
                 tuple(int(side.votes[moment][sensation] * vote) for side in group) for group in groups))
             for moment in range(100) for sensation in sensations}

    def stretches(swap, aside):
        for position, sensation in enumerate(sensations):
            row = [(None, 0) if (moment, sensation) in aside else cells[moment, sensation][swap]
                   for moment in range(100)]
            for name, run in groupby(range(100), lambda moment: row[moment][0]):
                if name is not None:
                    moments = list(run)
                    yield moments[0], position, moments[-1] + 1, name, sum(row[each][1] for each in moments)

    listed, aside, first_p = [], set(), None
    while True:
        heaviest = [max((each[-1] for each in stretches(swap, aside)), default=0) for swap in range(2 ** len(groups))]
        p = lambda weight: Fraction(sum(each >= weight for each in heaviest), len(heaviest))
        first_p = first_p or p(heaviest[0])
        passed = [each for each in stretches(0, aside) if p(each[-1]) < Fraction(5, 100)]
        if not passed:
            break
        listed += passed
        aside |= {(moment, sensations[position]) for start, position, end, *_ in passed for moment in range(start, end)}

    verdict = "different" if listed else "too_few" if n < 6 else "unclear"
    return [f"OK {1 + len(listed)}", f"{recipe.name} {verdict} tasters={n} threshold={threshold} p={rounded(first_p, 4)}"] + [
        f"{start} {end} {sensations[position]} {name} lead={rounded(Fraction(100 * weight, (end - start) * n * vote), 1)}"
        for start, position, end, name, weight in sorted(listed)]


# The panels

def chew(rng, story, sensations, press_count):
    """Returns a tasting that mostly follows the recipe's story, at the taster's own pace."""
    stop = rng.choice([2, 200, 20_000, 3_600_000])
    times = sorted(rng.randrange(stop) for _ in range(press_count))
    felt = lambda at: story[at * len(story) // stop] if rng.random() < 0.7 else rng.choice(sensations)
    return Tasting([(at, felt(at)) for at in times], stop)


def run_session(rng, session, taster_count, sensation_count, repeats, attendance, spare_codes=0):
    """Runs a session of two recipes up to its close, and returns the reports that it should give."""
    sensations = [f"sensation-{i:022}" for i in range(sensation_count)]
    tasters = [f"taster-{i:025}" for i in range(taster_count)]
    samples = {100_000 + i: ["classic", "light"][i % 2] for i in range(2 * repeats)}
    spares = {200_000 + i: f"spare-{i:026}" for i in range(spare_codes)}
    leader = Client("leader")
    leader.open_session(session, sensations, samples | spares, tasters)

    stories = {recipe: rng.choices(sensations, k=3) for recipe in ["classic", "light"]}
    servings, tastings = [], {recipe: {} for recipe in stories}
    for taster in tasters:
        for code, recipe in samples.items():
            if rng.random() < attendance:
                press_count = 1000 if rng.random() < 0.01 else rng.randint(1, 12)
                tasting = chew(rng, stories[recipe], sensations, press_count)
                servings.append((taster, code, tasting))
                tastings[recipe].setdefault(taster, []).append((tasting.presses, tasting.stop))

    rng.shuffle(servings)
    taste_in_booths(session, servings)
    leader.do(f"CLOSE {session}")
    recipes = [Recipe(name, sensations, found) for name, found in tastings.items()]
    reports = expected_reports(session, sensations, *recipes)
    if sensation_count <= 4 or taster_count <= 9:  # The model is too slow for the rest.
        exchange = exchange_votes if attendance == 1 and taster_count <= 12 else exchange_pairs
        reports[f"VERDICT {session} classic light"] = expected_verdict(sensations, *recipes, exchange)
    return reports


def main():
    rng = random.Random(1)
    with Server() as server:
        reports = run_session(rng, "largest", 500, 20, 16, attendance=1, spare_codes=168)
        for i in range(30):
            sizes = rng.randint(1, 30), rng.randint(2, 12), rng.randint(1, 7)
            reports |= run_session(rng, f"s{i}", *sizes, attendance=rng.choice([0.2, 0.7, 1]))
        for i in range(12):
            reports |= run_session(rng, f"small{i}", rng.randint(6, 9), rng.randint(3, 8), rng.randint(1, 7), attendance=0.9)
        for i in range(4):
            reports |= run_session(rng, f"equal{i}", 12 - 2 * i, 4, 1 + i, attendance=1)

        server.kill_and_restart()
        leader = Client("leader")
        for request, expected in reports.items():
            found = leader.read_listing(request)
            assert found == expected, (request, found, expected)
        assert sum(len(lines) > 1 for request, lines in reports.items() if "COMPARE" in request) >= 10
        assert sum(len(lines) > 2 for request, lines in reports.items() if "VERDICT" in request) >= 10

        assert server.shut_down() == 0


main()
