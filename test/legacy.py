#!/usr/bin/env python3
"""Tests the older Python module by itself."""

import sys
import unittest
from decimal import Decimal
from pathlib import Path

sys.dont_write_bytecode = True
sys.path.insert(0, str(Path(__file__).resolve().parent.parent / "legacy"))

from tour_pricing import add_markup, quote, scaled_cost


class PerHeadPricing(unittest.TestCase):
    def test_cost_is_scaled_by_heads(self):
        self.assertEqual(scaled_cost(6000, 6, 7), 7000)

    def test_price_is_rounded_up(self):
        self.assertEqual(add_markup(Decimal("200.01"), 2, 10), 111)

    def test_a_third_is_not_rounded_before_the_markup(self):
        self.assertEqual(quote(2000, 3, 1, 20), 800)

    def test_every_size_gets_one_price(self):
        self.assertEqual({quote(6000, 6, size, Decimal("12.5")) for size in range(1, 30)}, {1125})


unittest.main()
