"""The marketplace's older pricing module: payouts, and prices suggested by a markup.

Amounts are whole rupiah, as ints. Percentages are Decimals or ints.
"""

from collections import namedtuple
from decimal import ROUND_DOWN, ROUND_HALF_UP, ROUND_UP, Decimal

# A band runs from `start` to the next band's start. It charges `percent` of the whole amount,
# limited to `cap`, and then `flat` on top.
Band = namedtuple("Band", "start percent cap flat", defaults=(0, None, 0))

# `bands` rise by their starts, from 0. `rounding` is one of the decimal module's modes.
Fee = namedtuple("Fee", "bands rounding", defaults=(ROUND_HALF_UP,))

# A discount that the merchant pays for, on listing prices of `min_spend` or more.
Voucher = namedtuple("Voucher", "min_spend percent cap flat", defaults=(0, 0, None, 0))


def _percent_of(amount, percent, rounding, cap=None):
    share = int((Decimal(amount) * percent / 100).to_integral_value(rounding))
    return share if cap is None else min(share, cap)


def discount(price, voucher):
    """What the voucher takes off the listing price."""
    if voucher is None or price < voucher.min_spend:
        return 0
    return min(price, _percent_of(price, voucher.percent, ROUND_DOWN, voucher.cap) + voucher.flat)


def charge(paid, fee):
    """What the fee comes to when the buyer pays this much."""
    if fee is None:
        return 0
    band = [band for band in fee.bands if band.start <= paid][-1]
    return _percent_of(paid, band.percent, fee.rounding, band.cap) + band.flat


def payout(price, commission, shipping=None, voucher=None):
    """What the merchant keeps from one sale. Flat fees can make it negative."""
    paid = price - discount(price, voucher)
    return paid - charge(paid, commission) - charge(paid, shipping)


def suggest_price(target, markup_percent, price_step=1, min_price=1):
    """The shortcut: adds a percentage to the target, and rounds up to a price that can be listed.

    It looks at neither the fees nor the merchant's ceiling.
    """
    price = max(target + _percent_of(target, markup_percent, ROUND_UP), min_price)
    return price + -price % price_step
