"""The Python side of old_pricing.stet."""

from decimal import Decimal

import tour_pricing
from stet import Overflow, Terms


def _as_money(price: int) -> Decimal:
    # Stet holds an amount as a signed 64-bit count of cents.
    if price * 100 >= 2**63:
        raise Overflow()
    return Decimal(price)


def quote(terms: Terms, travelers: int) -> Decimal:
    return _as_money(
        tour_pricing.quote(terms.standard_cost, terms.standard_size, travelers, terms.markup_percent)
    )


def add_markup(group_cost: Decimal, travelers: int, percent: Decimal) -> Decimal:
    return _as_money(tour_pricing.add_markup(group_cost, travelers, percent))
