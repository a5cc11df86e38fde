"""Works out chances as exact fractions, and rounds them as the program does."""
import functools
import math
from fractions import Fraction


def two_places(number):
    """A value within one part in a billion of halfway may round either way. The program rounds up
    from one part in ten billion below it."""
    hundredths = math.floor(100 * number * (1 + Fraction(1, 10 ** 10)) + Fraction(1, 2))
    return f"{hundredths // 100}.{hundredths % 100:02}"


def chance_text(chance):
    if chance == 0:
        return "0"
    exponent = math.floor(math.log10(chance.numerator) - math.log10(chance.denominator)) - 1
    while len(digits := two_places(chance * 10 ** -exponent)) > 4:
        exponent += 1
    return f"{digits}e{exponent}"


def share_text(part, whole):
    return two_places(100 * part / whole if whole else 0) + "%"


def numbers_for(gates, chances):
    """Returns each event's exact chance, and each failure's share as text. Unlike the program, this
    makes a decision diagram. Nodes 0 and 1 are "no" and "yes", and each other asks about one
    failure."""
    failures = list(chances)
    nodes = [(len(failures), 0, 0), (len(failures), 1, 1)]

    @functools.cache
    def ask(failure, if_not, if_so):
        if if_not == if_so:
            return if_so
        nodes.append((failure, if_not, if_so))
        return len(nodes) - 1

    @functools.cache
    def choose(*parts):
        condition, if_not, if_so = parts
        if condition < 2:
            return if_so if condition else if_not
        first = min(nodes[part][0] for part in parts)
        return ask(first, *(choose(*(nodes[part][side] if nodes[part][0] == first else part
                                     for part in parts)) for side in (1, 2)))

    @functools.cache
    def chance_of(node, mended=None):
        if node < 2:
            return Fraction(node)
        failure, if_not, if_so = nodes[node]
        p = 0 if failures[failure] == mended else chances[failures[failure]]
        return p * chance_of(if_so, mended) + (1 - p) * chance_of(if_not, mended)

    node_of = {name: ask(number, 0, 1) for number, name in enumerate(failures)}
    for name, (needed, causes) in gates.items():
        at_least = [1] + [0] * needed
        for cause in causes:
            at_least[1:] = [choose(node_of[cause], at_least[n + 1], at_least[n])
                            for n in range(needed)]
        node_of[name] = at_least[needed]

    top = node_of[list(gates)[-1]]
    return ({name: chance_of(node) for name, node in node_of.items()},
            {name: share_text(chance_of(top) - chance_of(top, name), chance_of(top))
             for name in failures})
