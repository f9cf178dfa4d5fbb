#!/usr/bin/env python3
"""Checks the older Python module against figures that were worked out by hand."""

import sys
import unittest
from decimal import ROUND_DOWN, ROUND_HALF_UP, ROUND_UP, Decimal
from pathlib import Path

sys.dont_write_bytecode = True
sys.path.insert(0, str(Path(__file__).resolve().parent.parent / "legacy"))

from seller_pricing import Band, Fee, Voucher, charge, discount, payout, suggest_price


class Payouts(unittest.TestCase):
    def test_a_band_charges_the_whole_amount_from_its_start(self):
        fee = Fee([Band(0, 5), Band(100_000, 8)])
        self.assertEqual(charge(99_999, fee), 5_000)
        self.assertEqual(charge(100_000, fee), 8_000)

    def test_a_cap_leaves_the_flat_part_alone(self):
        fee = Fee([Band(0, 4, cap=10_000, flat=1_250)])
        self.assertEqual(charge(200_000, fee), 9_250)
        self.assertEqual(charge(300_000, fee), 11_250)

    def test_each_fee_rounds_its_own_way(self):
        for rounding, expected in [
            (ROUND_DOWN, [2, 2, 2]),
            (ROUND_HALF_UP, [2, 2, 3]),
            (ROUND_UP, [2, 3, 3]),
        ]:
            fee = Fee([Band(0, Decimal("2.5"))], rounding)
            self.assertEqual([charge(paid, fee) for paid in (80, 99, 100)], expected)

    def test_a_voucher_starts_at_its_minimum_spend(self):
        voucher = Voucher(min_spend=50_000, percent=10, cap=8_000)
        prices = (49_999, 50_000, 50_009, 90_000)
        self.assertEqual([discount(price, voucher) for price in prices], [0, 5_000, 5_000, 8_000])

    def test_a_voucher_is_worth_no_more_than_the_price(self):
        commission = Fee([Band(0, 5, flat=1_250)])
        self.assertEqual(payout(3_000, commission, voucher=Voucher(flat=5_000)), -1_250)

    def test_fees_are_charged_after_the_voucher(self):
        commission = Fee([Band(0, 5), Band(100_000, 8)])
        shipping = Fee([Band(0, 4)])
        self.assertEqual(payout(105_000, commission, shipping, Voucher(flat=10_000)), 86_450)


class Suggestions(unittest.TestCase):
    def test_the_markup_is_rounded_up_to_a_price_that_can_be_listed(self):
        self.assertEqual(suggest_price(10_001, 15), 11_502)
        self.assertEqual(suggest_price(10_001, 15, price_step=100), 11_600)
        self.assertEqual(suggest_price(10_000, 15, price_step=100), 11_500)
        self.assertEqual(suggest_price(10, 15, price_step=100, min_price=950), 1_000)


unittest.main()
