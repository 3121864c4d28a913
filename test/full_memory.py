#!/usr/bin/env python3
"""Fills a server that has 64 MB with tastings, and then asks it for a verdict."""
import random

from support.client import Client, Server
from support.loads import fill_memory, random_tasting

SENSATIONS = ["crunchy", "sweet", "bitter", "salty"]
TASTERS = [f"t{i:03}" for i in range(1, 501)]
SAMPLES = {code: ["std", "new"][code % 2] for code in range(100, 132)}


def main():
    rng = random.Random(1)
    with Server(STET_MEMORY="64M") as server:
        Client("leader").open_session("full", SENSATIONS, SAMPLES, TASTERS)
        saved = fill_memory("full", SAMPLES, TASTERS, lambda: random_tasting(rng, SENSATIONS, 1000, stop=10_000))
        progress = ["OK 500"] + [" ".join([taster, *map(str, codes)]) for taster, codes in saved.items()]
        Client("leader").do("CLOSE full")

        replies = []
        for memory in ["64M", "1G"]:
            replies.append(Client("leader").ask("VERDICT full std new"))
            assert Client("leader").ask("PROGRESS full") == progress
            server.kill_and_restart(STET_MEMORY=memory)

        listing = Client("leader").read_listing("VERDICT full std new")
        assert all(reply in [listing, ["ERR busy"]] for reply in replies), replies


main()
