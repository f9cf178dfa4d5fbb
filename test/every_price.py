#!/usr/bin/env python3
"""Checks the built program's report by putting every permitted price through the old routine."""

import csv
import json
import os
import re
import subprocess
import sys
from decimal import ROUND_DOWN, ROUND_HALF_UP, ROUND_UP, Decimal
from pathlib import Path

PROJECT = Path(__file__).resolve().parent.parent
PRODUCTS = PROJECT / "sample/products.csv"
ROUNDINGS = {"down": ROUND_DOWN, "nearest": ROUND_HALF_UP, "up": ROUND_UP}

sys.dont_write_bytecode = True
sys.path.insert(0, str(PROJECT / "legacy"))

from seller_pricing import Band, Fee, Voucher, payout, suggest_price


def fee(entry):
    bands = [Band(**{"start": 0, **band}) for band in entry["bands"]]
    return Fee(bands, ROUNDINGS[entry.get("rounding", "nearest")])


def deductions(market, product):
    return (
        fee(market["commission"][product["category"]]),
        fee(market["shipping"][product["shipping"]]) if product["shipping"] else None,
        Voucher(**market["vouchers"][product["voucher"]]) if product["voucher"] else None,
    )


def amounts(section, label):
    """The amounts on each of the section's lines that has this label."""
    lines = [line for line in section.replace(".", "").splitlines() if label in line]
    return [[int(sign + n) for sign, n in re.findall(r"(-?)Rp(\d+)", line)] for line in lines]


def losing_prices(payouts):
    losing, best = set(), min(payouts.values())
    for price, kept in payouts.items():
        best = max(best, kept)
        if kept < best:
            losing.add(price)
    return losing


def check(section, market, product):
    target, step, terms = int(product["target"]), market["price_step"], deductions(market, product)
    prices = range(market["min_price"], int(product["ceiling"]) + 1)
    payouts = {price: payout(price, *terms) for price in prices if price % step == 0}

    old_price = suggest_price(target, market["markup_percent"], step, market["min_price"])
    assert amounts(section, "Old price")[0][:2] == [old_price, payout(old_price, *terms)], product

    enough = [[price, kept] for price, kept in payouts.items() if kept >= target]
    assert [line[:2] for line in amounts(section, "New price")] == enough[:1], product

    best = max(payouts.values())
    assert amounts(section, "No price") == ([] if enough else [[target - best, best]]), product

    marked = set()
    for *ends, loss, peak in amounts(section, "Dip:"):
        dip = range(ends[0], ends[-1] + 1, step)
        assert loss == payouts[peak] - min(payouts[price] for price in dip), product
        marked.update(dip)
    assert marked == losing_prices(payouts), product


sample = json.loads((PROJECT / "sample/marketplace.json").read_text())
products = list(csv.DictReader(PRODUCTS.read_text().splitlines()))
for price_step in (1, 100, 750):
    text = json.dumps({**sample, "price_step": price_step})
    Path("market.json").write_text(text)
    command = [os.environ["PROGRAM"], "--all-dips", "market.json", PRODUCTS]
    *sections, _summary = subprocess.check_output(command, text=True).split("\n\n")
    for section, product in zip(sections, products, strict=True):
        check(section, json.loads(text, parse_float=Decimal), product)
