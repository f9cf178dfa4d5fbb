"""The Python side of legacy.stet. It converts records, and leaves the sums to seller_pricing."""

from decimal import ROUND_DOWN, ROUND_HALF_UP, ROUND_UP, Decimal

import seller_pricing
from stet import Fee, Rounding, Terms, Voucher

_ROUNDINGS = {Rounding.down: ROUND_DOWN, Rounding.nearest: ROUND_HALF_UP, Rounding.up: ROUND_UP}


def _fee(fee: Fee) -> seller_pricing.Fee:
    bands = [seller_pricing.Band(b.start, b.percent, b.cap, b.flat) for b in fee.bands]
    return seller_pricing.Fee(bands, _ROUNDINGS[fee.rounding])


def _voucher(voucher: Voucher) -> seller_pricing.Voucher:
    return seller_pricing.Voucher(voucher.min_spend, voucher.percent, voucher.cap, voucher.flat)


def payouts(terms: Terms, totals: list[int]) -> list[int]:
    deductions = _fee(terms.commission), _fee(terms.shipping), _voucher(terms.voucher)
    return [seller_pricing.payout(total, *deductions) for total in totals]


def suggest_price(target: int, markup_percent: Decimal, price_step: int, min_price: int) -> int:
    return seller_pricing.suggest_price(target, markup_percent, price_step, min_price)
