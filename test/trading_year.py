#!/usr/bin/env python3
"""Checks three things on two copies of the built server, which share a database.

- A year of trading, with cashiers working at once. The reports are compared with a plain model of
  what README.md says, in exact fractions.
- The largest figures and the furthest days that the routes take.
- Voids of one issue that race each other, of which just one may be accepted.
"""
import random
from concurrent.futures import ThreadPoolExecutor
from datetime import date, timedelta
from fractions import Fraction
from math import ceil

from service import (
    ADMIN, MAX_NOTES, add_branch, add_cashier, avoid_midnight, call, expect_equal, post, running,
    utc_today,
)

BRANCHES, IN_CIRCULATION, IN_EACH_VAULT, BUNDLE, BATCH = 4, 5_000_000, 900_000, 100, 250_000


def trade(number, days):
    """Opens a branch, and returns its id and its (day, issued, reusable, worn) for each day."""
    rng = random.Random(number)
    branch, cashier = add_branch(number)
    post(ADMIN, "/openings", denomination_id=1, branch_id=branch, notes=IN_EACH_VAULT, day=days[0])

    log = []
    for day in days:
        bundles = rng.randint(90, 110) + 3 * number
        reusable, worn = rng.randint(5000, 7000), rng.randint(3000, 5000)
        post(cashier, "/issues", denomination_id=1, bank_id=1, bundles=bundles, day=day)
        deposit = post(
            cashier, "/deposits", denomination_id=1, bank_id=1, notes=reusable + worn, day=day
        )
        post(cashier, "/sortings", deposit_id=deposit, reusable=reusable, worn=worn, day=day)
        post(cashier, "/destructions", denomination_id=1, notes=worn, day=day)
        log.append((day, bundles * BUNDLE, reusable, worn))
    return branch, log


def circulating_on(day, log):
    return IN_CIRCULATION + sum(out - back - worn for on, out, back, worn in log if on <= day)


def drawn_down(log):
    return sum(out - back for _, out, back, _ in log)


def last_year(log, today):
    return [entry for entry in log if (today - entry[0]).days < 365]


def model_order(log, today, holiday):
    note_days = sum(circulating_on(today - timedelta(ago), log) for ago in range(365))
    life = note_days // sum(worn for *_, worn in last_year(log, today))
    circulating = circulating_on(today, log)
    levels = [
        ceil(
            circulating
            * (1 + Fraction(35, 1000) * Fraction(ahead, 365))
            * (Fraction(5, 4) if today + timedelta(ahead) == holiday else 1)
        )
        for ahead in range((date(today.year + 1, 12, 31) - today).days + 1)
    ]
    needed = {
        "peak": max(levels),
        "reserve": ceil(Fraction(max(levels), 8)),
        "wear": ceil(Fraction(sum(levels), life)),
    }
    ready = BRANCHES * IN_EACH_VAULT - drawn_down(log)
    batches = 0
    while circulating + ready + batches * BATCH < sum(needed.values()):
        batches += 1
    available = {"in_circulation": circulating, "ready": ready, "in_transit": 0, "on_order": 0}
    return {"needed": needed, "available": available, "batches": batches, "notes": batches * BATCH}


def model_short_day(own_log, log, today, holiday):
    recent = last_year(own_log, today)
    days = 365 if len(recent) < len(own_log) else (today - recent[0][0]).days + 1
    issued = sum(out for _, out, _, _ in recent)
    share = Fraction(issued, sum(out for _, out, _, _ in last_year(log, today)))
    for_holiday = ceil(share * ceil(Fraction(circulating_on(today, log), 4)))

    ready, day = IN_EACH_VAULT - drawn_down(own_log), today
    while True:
        day += timedelta(1)
        ready -= Fraction(issued, days)
        if ready < (for_holiday if day == holiday else 0):
            return str(day)
        ready += Fraction(sum(back for _, _, back, _ in recent), days)


def check_a_year():
    days = [utc_today() - timedelta(ago) for ago in range(400, -1, -4)]
    holiday = utc_today() + timedelta(150)
    policy = dict(
        batch_size=BATCH, reserve_percent=12.5, yearly_growth_percent=3.5, assumed_life_days=500
    )
    post(ADMIN, "/banks", name="Harbour")
    post(ADMIN, "/denominations", face_value=10, bundle_size=BUNDLE, policy=policy)
    mistyped = post(ADMIN, "/openings", denomination_id=1, notes=10 * IN_CIRCULATION, day=days[0])
    post(ADMIN, "/holidays", name="Fair", first_day=holiday, last_day=holiday, uplift_percent=25)
    with ThreadPoolExecutor(BRANCHES) as pool:
        logs = dict(pool.map(lambda number: trade(number, days), range(BRANCHES)))
    log = sum(logs.values(), [])
    post(ADMIN, f"/movements/{mistyped}/correct", notes=IN_CIRCULATION)

    today = None
    while today != utc_today():  # If midnight passes, ask again.
        today = utc_today()
        proposal, shortages = call(ADMIN, "/proposal"), call(ADMIN, "/shortages")

    expect_equal(call(ADMIN, "/denominations/1/position"), {
        "printed": IN_CIRCULATION + BRANCHES * IN_EACH_VAULT,
        "in_vaults": dict(ready=BRANCHES * IN_EACH_VAULT - drawn_down(log), unsorted=0, worn=0),
        "in_transit": 0,
        "in_circulation": circulating_on(today, log),
        "destroyed": sum(worn for *_, worn in log),
    })
    expect_equal(proposal["items"][0]["order"], model_order(log, today, holiday))
    expect_equal(
        [(item["short_on"], item["branch_id"]) for item in shortages["items"]],
        sorted((model_short_day(own, log, today, holiday), branch) for branch, own in logs.items()),
    )


def check_the_largest_figures():
    policy = dict(batch_size=1, reserve_percent=500, yearly_growth_percent=500, assumed_life_days=1)
    largest = post(ADMIN, "/denominations", face_value=10**12, bundle_size=MAX_NOTES, policy=policy)
    opening = post(ADMIN, "/openings", denomination_id=largest, notes=MAX_NOTES, day="1900-01-01")
    for notes in [MAX_NOTES, 1, MAX_NOTES]:
        opening = post(ADMIN, f"/movements/{opening}/correct", notes=notes)
    for day in [utc_today(), "1900-01-01"]:
        opening = post(ADMIN, f"/movements/{opening}/correct", notes=MAX_NOTES, day=day)
    post(ADMIN, "/print-orders", denomination_id=largest, year=1900, batches=MAX_NOTES)
    always = dict(first_day="1900-01-01", last_day="9999-12-31")
    post(ADMIN, "/holidays", name="x" * 100, uplift_percent=500, **always)

    order = call(ADMIN, "/proposal")["items"][1]["order"]
    expect_equal(order["notes"], sum(order["needed"].values()) - 2 * MAX_NOTES)
    expect_equal(len(call(ADMIN, "/shortages")["items"]), BRANCHES)


def try_to_void(token, movement):
    """Returns the void movement, or None if someone else got there first."""
    try:
        return call(token, f"/movements/{movement}/void", {})
    except AssertionError as refusal:
        assert "already_void" in str(refusal), refusal


def check_racing_voids():
    """Half of all the notes stay issued, so the books alone wouldn't stop a second void."""
    half = MAX_NOTES // 2
    policy = dict(batch_size=1, reserve_percent=0, assumed_life_days=500)
    raced = post(ADMIN, "/denominations", face_value=20, bundle_size=half, policy=policy)
    branch, cashier = add_branch(BRANCHES)
    voiders = [ADMIN, cashier, *(add_cashier(number, branch) for number in range(4))]
    post(ADMIN, "/openings", denomination_id=raced, branch_id=branch, notes=MAX_NOTES)
    issue = dict(denomination_id=raced, bank_id=1, bundles=1)
    post(cashier, "/issues", **issue)

    avoid_midnight()  # A cashier can't void yesterday's issue.
    with ThreadPoolExecutor(len(voiders)) as pool:
        for _ in range(100):
            slip = post(cashier, "/issues", **issue)
            voided = list(filter(None, pool.map(lambda token: try_to_void(token, slip), voiders)))
            expect_equal(voided, call(cashier, "/movements?limit=1")["items"])
    expect_equal(call(ADMIN, f"/denominations/{raced}/position")["in_circulation"], half)


with running():
    check_a_year()
    check_the_largest_figures()
    check_racing_voids()
