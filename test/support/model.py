"""A plain model of SEQUENCE, SHARES, COMPARE and TIMING, in exact fractions. It's written from README.md,
and shares nothing with the server."""
import math
from fractions import Fraction
from itertools import groupby
from statistics import mean


def sensations_held(tasting):
    """Returns the sensation that's held at the middle of each percent of the mouthful."""
    start, stop = tasting.presses[0][0], tasting.stop
    held, waiting = [], tasting.presses[::-1]
    for moment in range(100):
        while waiting and 200 * (waiting[-1][0] - start) <= (2 * moment + 1) * (stop - start):
            _, sensation = waiting.pop()
        held.append(sensation)
    return held


class Recipe:
    def __init__(self, name, sensations, tastings_by_taster):
        self.name = name
        self.tastings = tastings_by_taster
        self.tasters = n = len(tastings_by_taster)
        self.votes = [dict.fromkeys(sensations, Fraction(0)) for _ in range(100)]
        for repeats in tastings_by_taster.values():
            for votes, choices in zip(self.votes, zip(*map(sensations_held, repeats))):
                for sensation in set(choices):
                    votes[sensation] += Fraction(choices.count(sensation), len(choices))

        p = Fraction(1, len(sensations))
        odds = [math.comb(n, k) * p**k * (1 - p) ** (n - k) for k in range(n + 1)]
        self.threshold = next(k for k in range(n + 2) if sum(odds[k:]) < Fraction(5, 100))

    def clears(self, moment, sensation):
        return self.votes[moment][sensation] >= self.threshold

    def dominates(self, moment, sensation):
        votes = self.votes[moment]
        return self.clears(moment, sensation) and votes[sensation] == max(votes.values())

    def leads(self, other, moment, sensation):
        if not self.clears(moment, sensation) or other.tasters == 0:
            return False
        a, b = self.votes[moment][sensation], other.votes[moment][sensation]
        pooled = (a + b) / (self.tasters + other.tasters)
        h = Fraction(1, self.tasters) + Fraction(1, other.tasters)
        gap = a / self.tasters - b / other.tasters
        return gap - h / 2 > 1.96 * math.sqrt(pooled * (1 - pooled) * h)

    def shares(self, moment):
        line = str(moment)
        for sensation, votes in sorted(self.votes[moment].items(), key=lambda pair: -pair[1]):
            if self.clears(moment, sensation):
                line += f" {sensation}={rounded(100 * votes / self.tasters, 1)}"
        return line


def spans(sensations, remark_at):
    """Returns a line for each run of moments with the same remark, leaving out those with none."""
    found = []
    for sensation in sensations:
        for remark, run in groupby(range(100), lambda moment: remark_at(moment, sensation)):
            moments = list(run)
            if remark is not None:
                found.append((moments[0], f"{moments[0]} {moments[-1] + 1} {sensation}{remark}"))
    return [line for _, line in sorted(found, key=lambda pair: pair[0])]


def listing(lines, *recipes):
    tasters = ",".join(str(recipe.tasters) for recipe in recipes)
    thresholds = ",".join(str(recipe.threshold) for recipe in recipes)
    return [f"OK {len(lines)} tasters={tasters} threshold={thresholds}"] + lines


def expected_reports(session, sensations, first, second):
    def ahead_at(moment, sensation):
        for one, other in [(first, second), (second, first)]:
            if one.leads(other, moment, sensation):
                return f" {one.name}"

    differences = listing(spans(sensations, ahead_at), first, second)
    reports = {f"COMPARE {session} {first.name} {second.name}": differences}
    for recipe in [first, second]:
        sequence = spans(sensations, lambda *at: "" if recipe.dominates(*at) else None)
        reports[f"SEQUENCE {session} {recipe.name}"] = listing(sequence, recipe)
        shares = [recipe.shares(moment) for moment in range(100)]
        reports[f"SHARES {session} {recipe.name}"] = listing(shares, recipe)
        reports[f"TIMING {session} {recipe.name}"] = expected_timing(recipe)
    return reports


def rounded(number, places):
    units = math.floor(number * 10**places + Fraction(1, 2))
    return f"{units // 10**places}.{units % 10**places:0{places}}"


def expected_timing(recipe):
    phases = {"wait": lambda each: each.presses[0][0], "mouthful": lambda each: each.stop - each.presses[0][0]}
    lines = []
    for phase, length in phases.items() if recipe.tasters else []:
        seconds = [[Fraction(length(each), 1000) for each in repeats] for repeats in recipe.tastings.values()]
        figures = {"average": mean(map(mean, seconds)), "shortest": min(map(min, seconds)), "longest": max(map(max, seconds))}
        lines.append(phase + "".join(f" {name}={rounded(figure, 2)}" for name, figure in figures.items()))
    return [f"OK {len(lines)} tasters={recipe.tasters} tastings={sum(map(len, recipe.tastings.values()))}"] + lines
