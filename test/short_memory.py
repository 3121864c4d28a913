#!/usr/bin/env python3
"""Fills a server's memory, and restarts it under many limits, lower and higher. Every listing has to come
whole or be refused with `ERR busy`, whether it's asked for alone or by several leaders at once."""
from concurrent.futures import ThreadPoolExecutor
from itertools import product

from panel import BOOTHS, Client, restart_server, start_server

# In KB. The steps are small where the smaller listings begin to fit.
FILLED_AT = 24 << 10
LIMITS = [*range(22 << 10, FILLED_AT, 64), *range(FILLED_AT, 38 << 10, 2 << 10)]

# The names are as long as they can be, and so are the replies.
SENSATIONS = [f"s{i:031}" for i in range(20)]
TASTERS = [f"t{i:031}" for i in range(500)]
CONTROL, *RECIPES = [f"r{i:031}" for i in range(11)]
SAMPLES = list(enumerate([CONTROL] + RECIPES, start=100_000))

REQUESTS = ["SESSIONS", "PROGRESS s", "RECIPES s", f"SEQUENCE s {CONTROL}", f"SHARES s {CONTROL}", f"TIMING s {CONTROL}",
            f"COMPARE s {CONTROL} {RECIPES[0]}", f"VERDICT s {CONTROL} {RECIPES[0]}", f"VERDICT s {CONTROL} {','.join(RECIPES)}"]


def stream(seats):
    """Every sensation at every moment is a stretch of its own, as in largest_verdict.py."""
    booth = Client("booth")
    for seat in seats:
        for code, recipe in SAMPLES:
            presses = [f"PRESS {i} {SENSATIONS[seat // 50 * 2 + (i + (recipe == CONTROL)) % 2]}" for i in range(100)]
            booth.do(f"START s {TASTERS[seat]} {code}", *presses, "STOP 100")


def fill():
    codes = range(100, 116)
    Client("leader").do(f"OPEN ballast a,b {','.join(f'{code}=std' for code in codes)}", f"ENROLL ballast {','.join(TASTERS)}")
    booth = Client("booth")
    for code, taster in product(codes, TASTERS):
        booth.do(f"START ballast {taster} {code}", *["PRESS 0 a"] * 1000)
        if booth.ask("STOP 9") == ["ERR not_saved"]:
            return
    raise AssertionError("the memory never filled up")


def ask(request):
    return Client("leader").ask(request)


def main():
    pool = ThreadPoolExecutor(BOOTHS)
    server = start_server()
    try:
        plan = ",".join(f"{code}={recipe}" for code, recipe in SAMPLES)
        Client("leader").do(f"OPEN s {','.join(SENSATIONS)} {plan}", f"ENROLL s {','.join(TASTERS)}")
        list(pool.map(stream, [range(first, 500, BOOTHS) for first in range(BOOTHS)]))
        Client("leader").do("CLOSE s")

        server = restart_server(server, STET_MEMORY=f"{FILLED_AT}K")
        fill()
        server = restart_server(server)
        listings = {request: Client("leader").read_listing(request) for request in REQUESTS}

        refused = set()
        for limit in LIMITS:
            server = restart_server(server, STET_MEMORY=f"{limit}K")
            replies = [*map(ask, REQUESTS), *pool.map(ask, REQUESTS * 2)]
            for request, reply in zip(REQUESTS * 3, replies):
                assert reply in [listings[request], ["ERR busy"]], (limit, request, reply[0])
                if reply == ["ERR busy"]:
                    refused.add(request.split()[0])

        assert refused >= {"PROGRESS", "SEQUENCE", "SHARES", "COMPARE", "VERDICT", "TIMING"}, refused
    finally:
        server.kill()


main()
