"""Works out the slow way what the program should find. A tree is a dict that has each gate's name,
with the number that it needs and its causes. Causes come first, so the top is last."""
import itertools
from fractions import Fraction
from types import SimpleNamespace

import exact


def logic_of(gates):
    return {name: (needed, frozenset(causes)) for name, (needed, causes) in gates.items()}


def reached(gates, start, stops=()):
    """The events from `start` down, but none below any of `stops`."""
    found = {start}
    for name, (_, causes) in reversed(gates.items()):
        if name in found and name not in stops:
            found.update(causes)
    return found


def route(gates, failed):
    """The pairs of effect and cause along which these failures reach the top fault."""
    happened = set(failed)
    for name, (needed, causes) in gates.items():
        if sum(cause in happened for cause in causes) >= needed:
            happened.add(name)
    reached, lines = {list(gates)[-1]} & happened, set()
    for name, (_, causes) in reversed(gates.items()):
        for cause in causes:
            if name in reached and cause in happened:
                reached.add(cause)
                lines.add((name, cause))
    return lines


def fold(whole, parts):
    """The gates that are still shown, if these are parts."""
    shown = reached(whole, list(whole)[-1], parts) - parts
    return {name: gate for name, gate in whole.items() if name in shown}


def failures_of(gates):
    return {cause for _, causes in gates.values() for cause in causes} - set(gates)


def singles_and_pairs(gates):
    """Each single and each pair is given as its failures."""
    failures = failures_of(gates)
    singles = [[failure] for failure in failures if route(gates, [failure])]
    others = [failure for failure in failures if [failure] not in singles]
    return singles, [pair for pair in itertools.combinations(others, 2) if route(gates, pair)]


def risks_of(whole, gates, written):
    """The exact chance of each event that `gates` shows, and each failure's share as text.
    `written` has the chances of the whole tree's failures."""
    given = {name: Fraction(chance) for name, chance in written.items()}
    if gates != whole:  # A part gets its chance as the engineer would by hand, but unrounded.
        chances, _ = exact.numbers_for(whole, given)
        failures = failures_of(gates)
        given = {name: chance for name, chance in chances.items() if name in failures}
    chances, shares = exact.numbers_for(gates, given)
    return SimpleNamespace(chances=chances, shares=shares, top=chances[list(gates)[-1]])
