#!/usr/bin/env python3
"""Counts how often random pressing gets `different`, when the control has four codes and the other
recipe has one. It should be under 5% of sessions, and the bound of 7% leaves room for the draw."""
import random
from concurrent.futures import ThreadPoolExecutor

from support.client import BOOTHS, Client, Server
from support.loads import random_tasting

SESSIONS = 1000
SENSATIONS = ["crunchy", "sweet", "bitter", "salty"]
TASTERS = [f"t{i:02}" for i in range(1, 13)]
SAMPLES = {100: "std", 101: "std", 102: "std", 103: "std", 200: "new"}


def random_verdict(seed):
    rng, session = random.Random(seed), f"s{seed}"
    leader, booth = Client("leader"), Client("booth")
    leader.open_session(session, SENSATIONS, SAMPLES, TASTERS)
    for taster in TASTERS:
        for code in SAMPLES:
            booth.taste(session, taster, code, random_tasting(rng, SENSATIONS, 6, stop=20_000))
    leader.do(f"CLOSE {session}")
    return leader.read_listing(f"VERDICT {session} std new")[1].split()[1]


def main():
    with Server():
        with ThreadPoolExecutor(BOOTHS) as pool:
            different = list(pool.map(random_verdict, range(SESSIONS))).count("different")
        print(f"{different} of {SESSIONS} sessions got different")
        assert different <= 70


main()
