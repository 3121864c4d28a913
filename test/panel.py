#!/usr/bin/env python3
"""Streams random panels into the built server from many booths at once, kills and restarts it, and
compares every report with the plain models in support/."""
import random

from support.client import Client, Server, Tasting, taste_in_booths
from support.model import Recipe, expected_reports
from support.verdict_model import exchange_pairs, exchange_votes, expected_verdict


def chew(rng, story, sensations, press_count):
    """Returns a tasting that mostly follows the recipe's story, at the taster's own pace."""
    stop = rng.choice([2, 200, 20_000, 3_600_000])
    times = sorted(rng.randrange(stop) for _ in range(press_count))
    felt = lambda at: story[at * len(story) // stop] if rng.random() < 0.7 else rng.choice(sensations)
    return Tasting([(at, felt(at)) for at in times], stop)


def run_session(rng, session, taster_count, sensation_count, repeats, attendance, spare_codes=0):
    """Runs a session of two recipes up to its close, and returns the reports that it should give."""
    sensations = [f"sensation-{i:022}" for i in range(sensation_count)]
    tasters = [f"taster-{i:025}" for i in range(taster_count)]
    samples = {100_000 + i: ["classic", "light"][i % 2] for i in range(2 * repeats)}
    spares = {200_000 + i: f"spare-{i:026}" for i in range(spare_codes)}
    leader = Client("leader")
    leader.open_session(session, sensations, samples | spares, tasters)

    stories = {recipe: rng.choices(sensations, k=3) for recipe in ["classic", "light"]}
    servings, tastings = [], {recipe: {} for recipe in stories}
    for taster in tasters:
        for code, recipe in samples.items():
            if rng.random() < attendance:
                press_count = 1000 if rng.random() < 0.01 else rng.randint(1, 12)
                tasting = chew(rng, stories[recipe], sensations, press_count)
                servings.append((taster, code, tasting))
                tastings[recipe].setdefault(taster, []).append(tasting)

    rng.shuffle(servings)
    taste_in_booths(session, servings)
    leader.do(f"CLOSE {session}")
    recipes = [Recipe(name, sensations, found) for name, found in tastings.items()]
    reports = expected_reports(session, sensations, *recipes)
    if sensation_count <= 4 or taster_count <= 9:  # The model is too slow for the rest.
        exchange = exchange_votes if attendance == 1 and taster_count <= 12 else exchange_pairs
        reports[f"VERDICT {session} classic light"] = expected_verdict(sensations, *recipes, exchange)
    return reports


def main():
    rng = random.Random(1)
    with Server() as server:
        reports = run_session(rng, "largest", 500, 20, 16, attendance=1, spare_codes=168)
        for i in range(30):
            sizes = rng.randint(1, 30), rng.randint(2, 12), rng.randint(1, 7)
            reports |= run_session(rng, f"s{i}", *sizes, attendance=rng.choice([0.2, 0.7, 1]))
        for i in range(12):
            reports |= run_session(rng, f"small{i}", rng.randint(6, 9), rng.randint(3, 8), rng.randint(1, 7), attendance=0.9)
        for i in range(4):
            reports |= run_session(rng, f"equal{i}", 12 - 2 * i, 4, 1 + i, attendance=1)

        server.kill_and_restart()
        leader = Client("leader")
        for request, expected in reports.items():
            found = leader.read_listing(request)
            assert found == expected, (request, found, expected)
        assert sum(len(lines) > 1 for request, lines in reports.items() if "COMPARE" in request) >= 10
        assert sum(len(lines) > 2 for request, lines in reports.items() if "VERDICT" in request) >= 10

        assert server.shut_down() == 0


main()
