"""Rounds exact fractions as the program has to show them. An exact half rounds up."""
import math
from fractions import Fraction


def two_places(number):
    return "{}.{:02}".format(*divmod(math.floor(100 * number + Fraction(1, 2)), 100))


def chance_text(chance):
    if chance == 0:
        return "0"
    exponent = math.floor(math.log10(chance.numerator) - math.log10(chance.denominator)) - 1
    while len(digits := two_places(chance * 10 ** -exponent)) > 4:
        exponent += 1
    return f"{digits}e{exponent}"


def share_text(part, whole):
    return two_places(100 * part / whole if whole else 0) + "%"
