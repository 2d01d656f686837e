"""The company's per-head pricing: scale the cost of a standard group, then add a markup.

Amounts may be ints, Decimals or Fractions. Nothing is rounded until the final price.
"""

import math
from fractions import Fraction


def scaled_cost(standard_cost, standard_size, travelers):
    """Estimates a group's cost, as if each traveler cost what one in the standard group does."""
    return Fraction(standard_cost) * travelers / standard_size


def add_markup(group_cost, travelers, markup_percent):
    """Returns the price per traveler, rounded up to a whole amount for the brochure."""
    group_price = Fraction(group_cost) * (1 + Fraction(markup_percent) / 100)
    return math.ceil(group_price / travelers)


def quote(standard_cost, standard_size, travelers, markup_percent):
    """Returns the price per traveler for a group of any size."""
    group_cost = scaled_cost(standard_cost, standard_size, travelers)
    return add_markup(group_cost, travelers, markup_percent)
