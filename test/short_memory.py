#!/usr/bin/env python3
"""Fills a server's memory, and restarts it under many limits, lower and higher. Every listing has to come
whole or be refused with `ERR busy`, whether it's asked for alone or by several leaders at once."""
from concurrent.futures import ThreadPoolExecutor

from support.client import BOOTHS, Client, Server, Tasting, taste_in_booths
from support.loads import fill_memory, flitting_servings

# In KB. The steps are small where the smaller listings begin to fit.
FILLED_AT = 24 << 10
LIMITS = [*range(22 << 10, FILLED_AT, 64), *range(FILLED_AT, 38 << 10, 2 << 10)]

# The names are as long as they can be, and so are the replies.
SENSATIONS = [f"s{i:031}" for i in range(20)]
TASTERS = [f"t{i:031}" for i in range(500)]
CONTROL, *RECIPES = [f"r{i:031}" for i in range(11)]
SAMPLES = dict(enumerate([CONTROL] + RECIPES, start=100_000))

REQUESTS = ["SESSIONS", "PROGRESS s", "RECIPES s", f"SEQUENCE s {CONTROL}", f"SHARES s {CONTROL}", f"TIMING s {CONTROL}",
            f"COMPARE s {CONTROL} {RECIPES[0]}", f"VERDICT s {CONTROL} {RECIPES[0]}", f"VERDICT s {CONTROL} {','.join(RECIPES)}",
            "TIMING long std"]

REPEATS = dict.fromkeys(range(100, 116), "std")
LONG_TASTING = Tasting([(0, "a")] * 1000, stop=9)


def run_long_session():
    """A TIMING of session s needs so little memory that it fits under every limit here. This one has to
    read a taster's 16 tastings of 1,000 presses, so it doesn't."""
    Client("leader").open_session("long", ["a", "b"], REPEATS, TASTERS[:1])
    taste_in_booths("long", [(TASTERS[0], code, LONG_TASTING) for code in REPEATS])
    Client("leader").do("CLOSE long")


def add_ballast():
    Client("leader").open_session("ballast", ["a", "b"], REPEATS, TASTERS)
    fill_memory("ballast", REPEATS, TASTERS, lambda: LONG_TASTING)


def ask(request):
    return Client("leader").ask(request)


def main():
    with Server() as server, ThreadPoolExecutor(BOOTHS) as pool:
        Client("leader").open_session("s", SENSATIONS, SAMPLES, TASTERS)
        taste_in_booths("s", flitting_servings(SENSATIONS, SAMPLES, TASTERS, CONTROL, press_count=100))
        Client("leader").do("CLOSE s")
        run_long_session()

        server.kill_and_restart(STET_MEMORY=f"{FILLED_AT}K")
        add_ballast()
        server.kill_and_restart()
        listings = {request: Client("leader").read_listing(request) for request in REQUESTS}

        refused = set()
        for limit in LIMITS:
            server.kill_and_restart(STET_MEMORY=f"{limit}K")
            replies = [*map(ask, REQUESTS), *pool.map(ask, REQUESTS * 2)]
            for request, reply in zip(REQUESTS * 3, replies):
                assert reply in [listings[request], ["ERR busy"]], (limit, request, reply[0])
                if reply == ["ERR busy"]:
                    refused.add(request.split()[0])

        assert refused >= {"PROGRESS", "SEQUENCE", "SHARES", "COMPARE", "VERDICT", "TIMING"}, refused


main()
