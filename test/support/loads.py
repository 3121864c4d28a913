"""Tastings that more than one script sends."""
from itertools import product

from .client import Client, Tasting


def random_tasting(rng, sensations, press_count, stop):
    times = sorted(rng.choices(range(stop), k=press_count))
    return Tasting([(at, rng.choice(sensations)) for at in times], stop)


def flitting_servings(sensations, samples, tasters, control, press_count):
    """Each 50 tasters flit between two sensations, and do the opposite for the control. With 500 tasters
    and 20 sensations, every sensation at every moment is then a stretch of its own."""
    def flit(pair, first):
        return Tasting([(at, pair[(first + at * 100 // press_count) % 2]) for at in range(press_count)], press_count)

    servings = []
    for seat, taster in enumerate(tasters):
        pair = sensations[seat // 50 * 2:][:2]
        for_others, for_control = flit(pair, 0), flit(pair, 1)
        servings += [(taster, code, for_control if recipe == control else for_others) for code, recipe in samples.items()]
    return servings


def fill_memory(session, codes, tasters, next_tasting):
    """Sends tastings until one isn't saved. Returns the codes that were saved for each taster."""
    booth, saved = Client("booth"), {taster: [] for taster in tasters}
    for code, taster in product(codes, tasters):
        tasting = next_tasting()
        booth.do(f"START {session} {taster} {code}", *tasting.press_lines)
        reply = booth.ask(f"STOP {tasting.stop}")
        if reply == ["ERR not_saved"]:
            return saved
        assert reply == ["OK"], reply
        saved[taster].append(code)
    raise AssertionError("the memory never filled up")
