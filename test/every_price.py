#!/usr/bin/env python3
"""Checks the built program's report by putting every permitted price through the old routine.

Each report is compared word for word, with and without --all-dips.
"""

import csv
import difflib
import json
import os
import subprocess
import sys
from collections import namedtuple
from decimal import ROUND_DOWN, ROUND_HALF_UP, ROUND_UP, Decimal
from pathlib import Path

PROJECT = Path(__file__).resolve().parent.parent
COLUMNS = ["name", "target", "ceiling", "category", "shipping", "voucher"]
ROUNDINGS = {"down": ROUND_DOWN, "nearest": ROUND_HALF_UP, "up": ROUND_UP}

sys.dont_write_bytecode = True
sys.path.insert(0, str(PROJECT / "legacy"))

from seller_pricing import Band, Fee, Voucher, payout, suggest_price

Dip = namedtuple("Dip", "peak first last loss")


def fee(entry):
    bands = [Band(**{"start": 0, **band}) for band in entry["bands"]]
    return Fee(bands, ROUNDINGS[entry.get("rounding", "nearest")])


def deductions(market, product):
    return (
        fee(market["commission"][product["category"]]),
        fee(market["shipping"][product["shipping"]]) if product["shipping"] else None,
        Voucher(**market["vouchers"][product["voucher"]]) if product["voucher"] else None,
    )


def every_payout(market, product):
    """The payout at each permitted price, cheapest first."""
    terms, minimum = deductions(market, product), market.get("min_price", 1)
    step = market.get("price_step", 1)
    prices = range(minimum // step * step, int(product["ceiling"]) + 1, step)
    return {price: payout(price, *terms) for price in prices if price >= minimum}


def every_dip(payouts):
    """Each run of prices that leave less than the best payout before them."""
    dips, peak = {}, None
    for price, kept in payouts.items():
        if peak is None or kept >= payouts[peak]:
            peak = price
        else:
            dip = dips.get(peak, Dip(peak, price, price, 0))
            dips[peak] = dip._replace(last=price, loss=max(dip.loss, payouts[peak] - kept))
    return list(dips.values())


def rp(amount):
    return f"{'-' * (amount < 0)}Rp{abs(amount):,}".replace(",", ".")


def price_line(label, price, kept, target):
    margin = f"{rp(abs(kept - target))} {'over' if kept > target else 'short'}"
    return f"{label} price {rp(price)} leaves {rp(kept)} {margin if kept != target else 'on target'}"


def advice_line(payouts, target, old_price):
    for price, kept in payouts.items():
        if kept >= target:
            change = f"charge {rp(abs(price - old_price))} {'more' if price > old_price else 'less'}"
            remark = change if price != old_price else "same price"
            return f"{price_line('New', price, kept, target)}; {remark}"

    if not payouts:
        reason = "The ceiling is below the lowest price that can be listed."
        return f"No price: {rp(target)} short. {reason}"
    best = max(payouts.values())
    reason = f"The most you can keep within the ceiling is {rp(best)}."
    return f"No price: {rp(target - best)} short. {reason}"


def dip_line(dip):
    prices = f"{rp(dip.first)} to {rp(dip.last)} leaves up to"
    if dip.first == dip.last:
        prices = f"{rp(dip.first)} leaves"
    return f"! Dip: charging {prices} {rp(dip.loss)} less than charging {rp(dip.peak)}"


def expected_report(market, products, payouts_by_product, all_dips):
    lines, priced, missed = [], 0, 0
    for product, payouts in zip(products, payouts_by_product):
        target, ceiling = int(product["target"]), int(product["ceiling"])
        dips = [dip for dip in every_dip(payouts) if all_dips or dip.loss > 1]
        limits = {name: market[name] for name in ("price_step", "min_price") if name in market}
        old_price = suggest_price(target, market["markup_percent"], **limits)
        old_payout = payout(old_price, *deductions(market, product))
        lines += [
            f"{product['name']}: target {rp(target)}, ceiling {rp(ceiling)}",
            price_line("Old", old_price, old_payout, target)
            + "; above the ceiling" * (old_price > ceiling)
            + "; in a dip" * any(dip.first <= old_price <= dip.last for dip in dips),
            advice_line(payouts, target, old_price),
            *map(dip_line, dips),
            "",
        ]
        priced += any(kept >= target for kept in payouts.values())
        missed += old_payout < target

    counts = f"Products priced: {priced} of {len(products)}. Old prices that fall short: {missed}."
    note = [] if all_dips else ["Dips of only Rp1 are left out. --all-dips lists them."]
    return lines + [counts] + note


def as_read(market):
    """The marketplace as its file gives it, with exact percentages."""
    return json.loads(json.dumps(market), parse_float=Decimal)


def check(market, products):
    Path("market.json").write_text(json.dumps(market))
    with open("products.csv", "w", newline="") as file:
        writer = csv.DictWriter(file, COLUMNS)
        writer.writeheader()
        writer.writerows(products)

    payouts = [every_payout(as_read(market), product) for product in products]
    for flags in ([], ["--all-dips"]):
        command = [os.environ["PROGRAM"], *flags, "market.json", "products.csv"]
        run = subprocess.run(command, capture_output=True, text=True)
        printed = [" ".join(line.split()) for line in run.stdout.splitlines()]
        expected = expected_report(as_read(market), products, payouts, all_dips=bool(flags))
        if (run.returncode, run.stderr, printed) != (0, "", expected):
            changes = list(difflib.unified_diff(expected, printed, "expected", "printed", n=1))
            sys.exit("\n".join([f"{flags} {market} {products}", run.stderr, *changes[:20]]))


sample = json.loads((PROJECT / "sample/marketplace.json").read_text())
sample_products = list(csv.DictReader((PROJECT / "sample/products.csv").read_text().splitlines()))
for price_step in (1, 100, 750):
    check({**sample, "price_step": price_step}, sample_products)
