#!/usr/bin/env python3
"""Counts how often random pressing gets `different`, when the control has four codes and the other
recipe has one. It should be under 5% of sessions, and the bound of 7% leaves room for the draw."""
import random
from concurrent.futures import ThreadPoolExecutor

from panel import BOOTHS, Client, start_server

SESSIONS = 1000
SENSATIONS = ["crunchy", "sweet", "bitter", "salty"]
TASTERS = [f"t{i:02}" for i in range(1, 13)]
SAMPLES = {100: "std", 101: "std", 102: "std", 103: "std", 200: "new"}


def random_verdict(seed):
    rng, session = random.Random(seed), f"s{seed}"
    leader, booth = Client("leader"), Client("booth")
    plan = ",".join(f"{code}={recipe}" for code, recipe in SAMPLES.items())
    leader.do(f"OPEN {session} {','.join(SENSATIONS)} {plan}", f"ENROLL {session} {','.join(TASTERS)}")
    for taster in TASTERS:
        for code in SAMPLES:
            presses = [f"PRESS {at} {rng.choice(SENSATIONS)}" for at in sorted(rng.choices(range(20_000), k=6))]
            booth.do(f"START {session} {taster} {code}", *presses, "STOP 20000")
    leader.do(f"CLOSE {session}")
    return leader.read_listing(f"VERDICT {session} std new")[1].split()[1]


def main():
    server = start_server()
    try:
        with ThreadPoolExecutor(BOOTHS) as pool:
            different = list(pool.map(random_verdict, range(SESSIONS))).count("different")
        print(f"{different} of {SESSIONS} sessions got different")
        assert different <= 70
    finally:
        server.kill()


main()
