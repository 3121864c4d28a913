"""A plain model of a VERDICT with one recipe named after the control. The numbered rules are those under
"Verdicts" in README.md. It searches every swap again in each round, so it's slow for a large panel."""
import math
from collections import namedtuple
from fractions import Fraction
from functools import cache
from itertools import groupby
from statistics import mean

from .model import Recipe, rounded, sensations_held

VOTE = math.lcm(*range(1, 17))  # Votes are counted in these parts, since fractions are much slower.
NO_SWAP = 0

# One taster's tastings of the two recipes, or some tasters' votes in them.
Sides = namedtuple("Sides", "control recipe")

# `ahead` is the name of a recipe, and `position` is the sensation's place in the session's list.
Stretch = namedtuple("Stretch", "start position sensation end ahead weight")


def tastings_of_both(control, recipe):
    """Rule 1: only those who tasted both count."""
    return {taster: Sides(control.tastings[taster], recipe.tastings[taster])
            for taster in control.tastings if taster in recipe.tastings}


def is_ahead(votes, other_votes, tasters, threshold):
    """Rule 2: the lead is positive, its square is at least the tasters, and the votes reach the threshold."""
    lead = votes - other_votes
    return lead > 0 and lead**2 >= tasters * VOTE**2 and votes >= threshold * VOTE


def find_stretches(leads, swap, aside):
    """Rule 3: a stretch is a longest run with the same recipe ahead, and weighs the sum of its leads."""
    for position, (sensation, by_moment) in enumerate(leads.items()):
        row = [(None, 0) if (moment, sensation) in aside else by_swap[swap] for moment, by_swap in enumerate(by_moment)]
        for ahead, run in groupby(range(100), lambda moment: row[moment][0]):
            if ahead is not None:
                moments = list(run)
                weight = sum(row[moment][1] for moment in moments)
                yield Stretch(moments[0], position, sensation, moments[-1] + 1, ahead, weight)


def exchange_pairs(tastings):
    """Rule 4: first is paired with first, and so on. Unpaired tastings stay with their recipe."""
    control, recipe = list(tastings.control), list(tastings.recipe)
    for i in range(min(len(control), len(recipe))):
        control[i], recipe[i] = recipe[i], control[i]
    return Sides(control, recipe)


def exchange_votes(tastings):
    """With equal repeats, this gives the same verdicts as rule 4, and needs no pairs."""
    return Sides(control=tastings.recipe, recipe=tastings.control)


def votes_by_swap(groups):
    """Rule 4: a swap takes any set of groups. Each group has its real votes, and its votes once it's swapped."""
    totals = [Sides(0, 0)]
    for choices in groups:
        totals = [Sides(total.control + votes.control, total.recipe + votes.recipe) for votes in choices for total in totals]
    return totals


def average_apart(tastings):
    pairs = zip(map(sensations_held, tastings.control), map(sensations_held, tastings.recipe))
    return mean(Fraction(sum(a != b for a, b in zip(one, other))) for one, other in pairs)


def deal(tastings):
    """Rule 5: from the highest average down, with ties by name, into 12 groups or one each."""
    order = sorted(tastings, key=lambda taster: (-average_apart(tastings[taster]), taster))
    return [order[first::12] for first in range(min(len(order), 12))]


def p_of(weight, heaviest_by_swap):
    """Rule 6: the fraction of swaps that have a stretch at least as heavy."""
    return Fraction(sum(heaviest >= weight for heaviest in heaviest_by_swap), len(heaviest_by_swap))


def list_in_rounds(leads, swap_count):
    """Rule 7: list those whose p is below 0.05, set them aside, and test the rest again. It also returns the
    heaviest stretch's p."""
    listed, aside, p_by_round = [], set(), []
    while True:
        heaviest = [max((each.weight for each in find_stretches(leads, swap, aside)), default=0) for swap in range(swap_count)]
        p_by_round.append(p_of(heaviest[NO_SWAP], heaviest))
        passed = [each for each in find_stretches(leads, NO_SWAP, aside) if p_of(each.weight, heaviest) < Fraction(5, 100)]
        if not passed:
            return sorted(listed), p_by_round[0]
        listed += passed
        aside |= {(moment, each.sensation) for each in passed for moment in range(each.start, each.end)}


def tally(sensations, tastings, tasters):
    """Returns the two recipes as just these tasters found them."""
    return Sides(Recipe("control", sensations, {taster: tastings[taster].control for taster in tasters}),
                 Recipe("recipe", sensations, {taster: tastings[taster].recipe for taster in tasters}))


def votes_at(tallies, moment, sensation):
    return Sides(*(int(side.votes[moment][sensation] * VOTE) for side in tallies))


def expected_verdict(sensations, control, recipe, exchange):
    """Returns the reply's lines."""
    real = tastings_of_both(control, recipe)
    swapped = {taster: exchange(tastings) for taster, tastings in real.items()}
    tasters, threshold = len(real), tally(sensations, real, real.keys()).control.threshold
    groups = [(tally(sensations, real, members), tally(sensations, swapped, members)) for members in deal(real)]

    def who_is_ahead(votes):
        if is_ahead(votes.control, votes.recipe, tasters, threshold):
            return control.name, votes.control - votes.recipe
        if is_ahead(votes.recipe, votes.control, tasters, threshold):
            return recipe.name, votes.recipe - votes.control
        return None, 0

    @cache  # Many moments have the same votes.
    def leads_by_swap(votes_by_group):
        return [who_is_ahead(votes) for votes in votes_by_swap(votes_by_group)]

    def leads_at(moment, sensation):
        return leads_by_swap(tuple(tuple(votes_at(tallies, moment, sensation) for tallies in group) for group in groups))

    # For each sensation, moment and swap, it has the recipe that's ahead and its lead.
    leads = {sensation: [leads_at(moment, sensation) for moment in range(100)] for sensation in sensations}
    listed, p = list_in_rounds(leads, swap_count=2 ** len(groups))

    verdict = "different" if listed else "too_few" if tasters < 6 else "unclear"
    lines = [f"{recipe.name} {verdict} tasters={tasters} threshold={threshold} p={rounded(p, 4)}"]
    for each in listed:
        percent = Fraction(100 * each.weight, (each.end - each.start) * tasters * VOTE)
        lines.append(f"{each.start} {each.end} {each.sensation} {each.ahead} lead={rounded(percent, 1)}")
    return [f"OK {len(lines)}"] + lines
