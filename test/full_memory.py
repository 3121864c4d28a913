#!/usr/bin/env python3
"""Fills a server that has 64 MB with tastings, and then asks it for a verdict."""
import random

from panel import Client, restart_server, start_server

SENSATIONS = ["crunchy", "sweet", "bitter", "salty"]
TASTERS = [f"t{i:03}" for i in range(1, 501)]
SAMPLES = {code: ["std", "new"][code % 2] for code in range(100, 132)}


def fill(rng):
    """Sends tastings until one isn't saved, and returns the PROGRESS that the others should give."""
    booth, progress = Client("booth"), {taster: taster for taster in TASTERS}
    for code in SAMPLES:
        for taster in TASTERS:
            presses = [f"PRESS {at} {rng.choice(SENSATIONS)}" for at in sorted(rng.choices(range(10_000), k=1000))]
            booth.do(f"START full {taster} {code}", *presses)
            reply = booth.ask("STOP 10000")
            if reply == ["ERR not_saved"]:
                return ["OK 500", *progress.values()]
            assert reply == ["OK"]
            progress[taster] += f" {code}"
    raise AssertionError("the memory never filled up")


def main():
    server = start_server(STET_MEMORY="64M")
    try:
        plan = ",".join(f"{code}={recipe}" for code, recipe in SAMPLES.items())
        Client("leader").do(f"OPEN full {','.join(SENSATIONS)} {plan}", f"ENROLL full {','.join(TASTERS)}")
        progress = fill(random.Random(1))
        Client("leader").do("CLOSE full")

        replies = []
        for memory in ["64M", "1G"]:
            replies.append(Client("leader").ask("VERDICT full std new"))
            assert Client("leader").ask("PROGRESS full") == progress
            server = restart_server(server, STET_MEMORY=memory)

        listing = Client("leader").read_listing("VERDICT full std new")
        assert all(reply in [listing, ["ERR busy"]] for reply in replies), replies
    finally:
        server.kill()


main()
