#!/usr/bin/env python3
"""Checks the built program's report against the old routine, for every order at every price.

Each report is compared word for word, with and without --all-dips and --ending.
"""

import csv
import difflib
import json
import os
import random
import subprocess
import sys
from collections import namedtuple
from decimal import ROUND_DOWN, ROUND_HALF_UP, ROUND_UP, Decimal
from pathlib import Path

PROJECT = Path(__file__).resolve().parent.parent
COLUMNS = ["name", "target", "ceiling", "category", "shipping", "voucher", "min_units", "max_units"]
ROUNDINGS = {"down": ROUND_DOWN, "nearest": ROUND_HALF_UP, "up": ROUND_UP}

sys.dont_write_bytecode = True
sys.path.insert(0, str(PROJECT / "legacy"))

from seller_pricing import Band, Fee, Voucher, payout, suggest_price

Dip = namedtuple("Dip", "peak first last loss")
Order = namedtuple("Order", "each units total")


def fee(entry):
    bands = [Band(**{"start": 0, **band}) for band in entry["bands"]]
    return Fee(bands, ROUNDINGS[entry.get("rounding", "nearest")])


def deductions(market, product):
    return (
        fee(market["commission"][product["category"]]),
        fee(market["shipping"][product["shipping"]]) if product["shipping"] else None,
        Voucher(**market["vouchers"][product["voucher"]]) if product["voucher"] else None,
    )


def order_sizes(product):
    smallest = int(product.get("min_units") or 1)
    return range(smallest, int(product.get("max_units") or smallest) + 1)


def worst_order(price, sizes, terms):
    orders = [(units, payout(units * price, *terms)) for units in sizes]
    return min(Order(total // units, units, total) for units, total in orders)


def every_payout(market, product):
    """What the worst order leaves per unit at each permitted price, cheapest first."""
    terms, minimum = deductions(market, product), market.get("min_price", 1)
    step = market.get("price_step", 1)
    prices = range(minimum // step * step, int(product["ceiling"]) + 1, step)
    sizes = order_sizes(product)
    return {price: worst_order(price, sizes, terms).each for price in prices if price >= minimum}


def every_dip(payouts):
    """Each run of prices that leave less than the best payout before them."""
    dips, peak = {}, None
    for price, kept in payouts.items():
        if peak is None or kept >= payouts[peak]:
            peak = price
        else:
            dip = dips.get(peak, Dip(peak, price, price, 0))
            dips[peak] = dip._replace(last=price, loss=max(dip.loss, payouts[peak] - kept))
    return list(dips.values())


def rp(amount):
    return f"{'-' * (amount < 0)}Rp{abs(amount):,}".replace(",", ".")


def price_line(label, price, kept, target):
    margin = f"{rp(abs(kept - target))} {'over' if kept > target else 'short'}"
    remark = margin if kept != target else "on target"
    return f"{label} price {rp(price)} leaves {rp(kept)} {remark}"


def suggestions(payouts, target, ending):
    """The new price and the tag price by their labels, where there are any."""
    enough = [price for price, kept in payouts.items() if kept >= target]
    tags = [price for price in enough if ending and f"{price:06}".endswith(ending)]
    return {label: prices[0] for label, prices in (("new", enough), ("tag", tags)) if prices}


def suggestion_line(label, price, kept, target, old_price):
    change = f"{rp(abs(price - old_price))} {'more' if price > old_price else 'less'}"
    remark = f"charge {change}" if price != old_price else "same price"
    return f"{price_line(label.title(), price, kept, target)}; {remark}"


def shortfall_line(payouts, target):
    if not payouts:
        reason = "The ceiling is below the lowest price that can be listed."
        return f"No price: {rp(target)} short. {reason}"
    best = max(payouts.values())
    reason = f"The most you can keep within the ceiling is {rp(best)}."
    return f"No price: {rp(target - best)} short. {reason}"


def heading(product):
    sizes = order_sizes(product)
    orders = f"{sizes[0]} to {sizes[-1]}" if len(sizes) > 1 else sizes[0]
    amounts = f"target {rp(int(product['target']))}, ceiling {rp(int(product['ceiling']))}"
    return f"{product['name']}: {amounts}" + f", orders of {orders} units" * (sizes[-1] > 1)


def order_line(label, order):
    units = "1 unit leaves" if order.units == 1 else f"{order.units} units leave"
    return f"Worst order at the {label} price: {units} {rp(order.total)}"


def limit_lines(market, product):
    """Tries each lower maximum as if the merchant had entered it, from the highest down."""
    for limit in reversed(order_sizes(product)[:-1]):
        payouts = every_payout(market, {**product, "max_units": limit})
        if any(kept >= int(product["target"]) for kept in payouts.values()):
            return [f"Limiting orders to {limit} unit{'s' * (limit > 1)} would reach the target."]
    return []


def advice_lines(market, product, payouts, old_price, ending):
    target, sizes, terms = int(product["target"]), order_sizes(product), deductions(market, product)
    suggested = suggestions(payouts, target, ending)
    lines = [
        suggestion_line(label, price, payouts[price], target, old_price)
        for label, price in suggested.items()
    ]
    if sizes[-1] > 1:
        for label, price in {"old": old_price, **suggested}.items():
            lines.append(order_line(label, worst_order(price, sizes, terms)))
    if not suggested:
        lines += [shortfall_line(payouts, target), *limit_lines(market, product)]
    return lines


def dip_line(dip):
    prices = f"{rp(dip.first)} to {rp(dip.last)} leaves up to"
    if dip.first == dip.last:
        prices = f"{rp(dip.first)} leaves"
    return f"! Dip: charging {prices} {rp(dip.loss)} less than charging {rp(dip.peak)}"


def expected_report(market, products, payouts_by_product, all_dips, ending):
    lines, priced, missed = [], 0, 0
    for product, payouts in zip(products, payouts_by_product):
        target, ceiling = int(product["target"]), int(product["ceiling"])
        dips = [dip for dip in every_dip(payouts) if all_dips or dip.loss > 1]
        limits = {name: market[name] for name in ("price_step", "min_price") if name in market}
        old_price = suggest_price(target, market["markup_percent"], **limits)
        old_payout = worst_order(old_price, order_sizes(product), deductions(market, product)).each
        lines += [
            heading(product),
            price_line("Old", old_price, old_payout, target)
            + "; above the ceiling" * (old_price > ceiling)
            + "; in a dip" * any(dip.first <= old_price <= dip.last for dip in dips),
            *advice_lines(market, product, payouts, old_price, ending),
            *map(dip_line, dips),
            "",
        ]
        priced += any(kept >= target for kept in payouts.values())
        missed += old_payout < target

    counts = f"Products priced: {priced} of {len(products)}. Old prices that fall short: {missed}."
    note = [] if all_dips else ["Dips of only Rp1 are left out. --all-dips lists them."]
    return lines + [counts] + note


def as_read(market):
    """The marketplace as its file gives it, with exact percentages."""
    return json.loads(json.dumps(market), parse_float=Decimal)


def some_endings(payouts_by_product):
    """Two endings. They're mostly those of permitted prices, as few others would give a tag."""
    rng = random.Random(str(payouts_by_product))
    prices = [price for payouts in payouts_by_product for price in payouts] or [0]
    price = rng.choice(prices) + (rng.random() < 0.1)
    return f"{rng.choice(prices):06}"[-rng.randint(1, 2):], f"{price:06}"[-rng.randint(3, 6):]


def check(market, products):
    """Returns the lines of all the reports, once they're found to be right."""
    Path("market.json").write_text(json.dumps(market))
    with open("products.csv", "w", newline="") as file:
        writer = csv.DictWriter(file, COLUMNS)
        writer.writeheader()
        writer.writerows(products)

    payouts = [every_payout(as_read(market), product) for product in products]
    checked = []
    short, long = some_endings(payouts)
    for all_dips, ending in ((False, None), (True, None), (False, short), (True, long)):
        flags = ["--all-dips"] * all_dips + ["--ending", ending] * bool(ending)
        command = [os.environ["PROGRAM"], *flags, "market.json", "products.csv"]
        run = subprocess.run(command, capture_output=True, text=True)
        printed = [" ".join(line.split()) for line in run.stdout.splitlines()]
        expected = expected_report(as_read(market), products, payouts, all_dips, ending)
        if (run.returncode, run.stderr, printed) != (0, "", expected):
            changes = list(difflib.unified_diff(expected, printed, "expected", "printed", n=1))
            sys.exit("\n".join([f"{flags} {market} {products}", run.stderr, *changes[:20]]))
        checked += printed
    return checked


def generated_case(rng, digits, most_units=1):
    """A marketplace with a few hundred permitted prices of up to this many digits, and products.

    The prices either spread over that whole range, or sit close together at its top. Orders
    are of up to `most_units`, and their totals can meet the bands and vouchers.
    """
    top = rng.randint(4 * 10 ** (digits - 1), 10**digits)
    step = rng.choice([1, rng.randint(1, 9), max(top // rng.randint(100, 400), 1)])
    low = max(top - 400 * step, rng.choice([0, 1, 3 * step]))

    def some_of(**fields):
        return {name: value for name, value in fields.items() if rng.random() < 0.7}

    def threshold():
        price = rng.randint(max(low, 1), top)
        return rng.choice([price, max(price - price % step, 1)])

    def order_threshold():
        return threshold() * (rng.randint(1, most_units) if most_units > 1 else 1)

    def rate():
        percent = rng.choice([rng.randint(0, 45), rng.randint(0, 4_500) / 100])
        flat = rng.randint(0, rng.choice([3, 20 * step]))
        return some_of(percent=percent, cap=rng.randint(0, top // 4), flat=flat)

    def generated_fee():
        starts = sorted({order_threshold() for _ in range(rng.randint(0, 4))})
        bands = [rate()] + [{"start": start, **rate()} for start in starts]
        return {"bands": bands, **some_of(rounding=rng.choice(list(ROUNDINGS)))}

    # The three tables share their names, so that a lookup in the wrong one would be noticed.
    market = {
        "markup_percent": rng.choice([0, 15, rng.randint(0, 9_000) / 100]),
        **({"min_price": low} if low != 1 else {}),
        **({"price_step": step} if step != 1 else {}),
        "commission": {name: generated_fee() for name in "ab"},
        "shipping": {name: generated_fee() for name in "ab"},
        "vouchers": {name: {**some_of(min_spend=order_threshold()), **rate()} for name in "ab"},
    }

    products = []
    for number in range(8):
        product = {
            "name": f"Product {number}",
            "ceiling": rng.choice([top, top, threshold(), threshold(), low]),
            "category": rng.choice("ab"),
            "shipping": rng.choice(["", "a", "b"]),
            "voucher": rng.choice(["", "a", "b"]),
        }

        aimed_at = product
        if most_units > 1:
            smallest = rng.choice([1, rng.randint(1, most_units)])
            largest = min(smallest + rng.randint(0, 9), most_units)
            product["min_units"] = smallest if smallest > 1 else rng.choice([1, ""])
            product["max_units"] = largest if largest > smallest else rng.choice([largest, ""])

            # A target that only a lower maximum can meet gets a limit.
            aimed_at = {**product, "max_units": rng.randint(smallest, largest)}

        # A target that some price just meets or just misses is where a slip would show.
        kept = list(every_payout(as_read(market), aimed_at).values()) or [0]
        target = rng.choice([rng.choice(kept), rng.choice(kept), max(kept)]) + rng.randint(0, 1)
        products.append({**product, "target": min(max(target, 0), 10**12)})
    return market, products


sample = json.loads((PROJECT / "sample/marketplace.json").read_text())
sample_products = list(csv.DictReader((PROJECT / "sample/products.csv").read_text().splitlines()))
for price_step in (1, 100, 750):
    check({**sample, "price_step": price_step}, sample_products)

in_bulk = [{**product, "max_units": 100} for product in sample_products[:2]]
check({**sample, "price_step": 750}, in_bulk)

rng, seen = random.Random(1), []
for digits in list(range(2, 13)) * 6:
    seen += check(*generated_case(rng, digits))

for digits in range(2, 11):
    for most_units in (3, 5, 100):
        seen += check(*generated_case(rng, digits, most_units))

# The generated cases would prove little if they stopped reaching some part of the report.
for words in (
    "on target", "same price", " more", "above the ceiling", "in a dip", "-Rp",
    "The most you can keep", "The ceiling is below", "leaves Rp1 less", "up to Rp2 less",
    "orders of 2 units", "orders of 1 to", "1 unit leaves", "units leave -Rp",
    "Limiting orders to 1 unit ", "Limiting orders to 2 units",
    "Tag price", "at the tag price",
):
    assert any(words in line for line in seen), f"no generated report says {words!r}"
