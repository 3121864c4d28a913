#!/usr/bin/env python3
"""Times a VERDICT on 10 recipes, 500 tasters and 20 sensations, in which every sensation at every
moment is a stretch of its own, while a booth goes on saving tastings. It then times a TIMING of the
same session. slow/ runs it with the most repeats and presses too."""
import sys
import time
from concurrent.futures import ThreadPoolExecutor

from support.client import Client, Server, Tasting, taste_in_booths
from support.loads import flitting_servings

REPEATS, PRESSES = map(int, sys.argv[1:] or [1, 100])
RECIPES = [f"r{i}" for i in range(10)]
SENSATIONS = [f"s{i}" for i in range(20)]
TASTERS = [f"t{i:03}" for i in range(500)]
SAMPLES = dict(enumerate((["control"] + RECIPES) * REPEATS, start=100))


def expected_lines(recipe):
    # Only the swaps of no groups and of all 12 keep a lead of 50, so p is 10 * 2 / 4096.
    return [f"{recipe} different tasters=500 threshold=34 p=0.0049"] + [
        f"{moment} {moment + 1} s{i} {recipe if i % 2 == moment % 2 else 'control'} lead=10.0"
        for moment in range(100) for i in range(20)]


def timed(action, *arguments):
    began = time.monotonic()
    return action(*arguments), time.monotonic() - began


def main():
    with Server():
        leader, booth = Client("leader"), Client("booth")
        for session in ["largest", "live"]:
            leader.open_session(session, SENSATIONS, SAMPLES, TASTERS)
        taste_in_booths("largest", flitting_servings(SENSATIONS, SAMPLES, TASTERS, "control", PRESSES))
        leader.do("CLOSE largest")

        with ThreadPoolExecutor(1) as pool:
            verdict = pool.submit(timed, leader.read_listing, f"VERDICT largest control {','.join(RECIPES)}")
            waits = []
            while not verdict.done():
                _, wait = timed(booth.taste, "live", TASTERS[len(waits)], 100, Tasting([(0, "s0")], stop=9))
                waits.append(wait)
                time.sleep(0.05)

        lines, seconds = verdict.result()
        print(f"the verdict took {seconds:.1f} s, and the slowest of {len(waits)} tastings {max(waits):.3f} s")
        assert lines == ["OK 20010"] + [line for recipe in RECIPES for line in expected_lines(recipe)]
        assert seconds < 10 and max(waits) < seconds / 2

        lines, seconds = timed(leader.read_listing, "TIMING largest control")
        print(f"the timing took {seconds:.2f} s")
        mouthful = f"{PRESSES / 1000:.2f}"
        assert lines == [f"OK 2 tasters=500 tastings={500 * REPEATS}",
                         "wait average=0.00 shortest=0.00 longest=0.00",
                         f"mouthful average={mouthful} shortest={mouthful} longest={mouthful}"]


main()
