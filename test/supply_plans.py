#!/usr/bin/env python3
"""Compares the supply plans of random books with a plain model, and then carries them out.

The model follows the rules' words in exact fractions, and tries one more bundle at a time.
"""
import random
from concurrent.futures import ThreadPoolExecutor
from dataclasses import dataclass
from datetime import timedelta
from fractions import Fraction
from itertools import count
from math import ceil

from service import (
    ADMIN, MAX_NOTES, add_branch, avoid_midnight, call, expect_equal, post, running, utc_today,
)

POLICY = dict(batch_size=1000, reserve_percent=10, yearly_growth_percent=20, assumed_life_days=500)


def on(day):
    """Every day here is a count of days from today."""
    return str(utc_today() + timedelta(day))


@dataclass
class Vault:
    transit_days: int
    ready: int = 0
    issued: int = 0
    reusable: int = 0
    days_traded: int = 1


class World:
    """One denomination's books, both as they're recorded and as the model keeps them."""

    def __init__(self, seed, cashiers):
        self.rng, self.cashiers = random.Random(seed), cashiers
        self.bundle = self.rng.choice([30, 100])
        self.id = post(
            ADMIN, "/denominations", face_value=seed, bundle_size=self.bundle, policy=POLICY
        )
        self.circulating, self.awaited, self.unscheduled = 100_000, [], 0
        self.post(ADMIN, "/openings", notes=self.circulating, day=on(-100))
        self.vaults = {branch: self.open_vault(branch) for branch in cashiers}

        self.holiday = self.rng.randint(1, 40)
        dates = dict(first_day=on(self.holiday), last_day=on(self.holiday))
        self.post(ADMIN, "/holidays", name="Fair", uplift_percent=0.7, **dates)

    def post(self, token, path, **body):
        return post(token, path, denomination_id=self.id, **body)

    def open_vault(self, branch):
        rng, cashier = self.rng, self.cashiers[branch]
        vault = Vault(transit_days=rng.choice([1, 2, 2, 7, 30, 60]))
        call(ADMIN, f"/branches/{branch}", {"transit_days": vault.transit_days}, "PATCH")
        if rng.random() < 0.1:
            return vault

        vault.days_traded = rng.randint(20, 70)
        day, bundles = on(1 - vault.days_traded), rng.choice([0, 7, 30, 60])
        vault.issued, vault.reusable = bundles * self.bundle, rng.choice([0, 0, 250, 1100])
        left = rng.choice([1, 420, 3000, 3000])
        vault.ready = left + vault.reusable
        self.post(ADMIN, "/openings", branch_id=branch, notes=left + vault.issued, day=day)
        if bundles:
            self.post(cashier, "/issues", bank_id=1, bundles=bundles, day=day)

        deposit = self.post(cashier, "/deposits", bank_id=1, notes=2000, day=day)
        if vault.reusable:
            sorted_out = dict(reusable=vault.reusable, worn=2000 - vault.reusable)
            post(cashier, "/sortings", deposit_id=deposit, day=day, **sorted_out)
        self.circulating += vault.issued - 2000

        if starting_stock := rng.choice([0, 0, 900]):  # It's in neither the rates nor their days.
            deposit = self.post(cashier, "/deposits", bank_id=1, notes=starting_stock, day=on(-100))
            sorted_out = dict(reusable=starting_stock, worn=0, day=on(rng.randint(-100, 0)))
            post(cashier, "/sortings", deposit_id=deposit, **sorted_out)
            vault.ready += starting_stock
            self.circulating -= starting_stock
        return vault

    def await_movement(self, movement, branch, notes, day):
        due = day + self.vaults[branch].transit_days
        self.awaited.append((due, branch, "movement_id", movement, notes))

    def ship(self, from_branch_id, to_branch_id, notes, day=0):
        sent = dict(to_branch_id=to_branch_id, notes=notes, day=on(day))
        movement = self.post(self.cashiers[from_branch_id], "/shipments", **sent)
        self.vaults[from_branch_id].ready -= notes
        self.await_movement(movement, to_branch_id, notes, day)

    def ship_at_random(self):
        sender, receiver = self.rng.sample(list(self.vaults), 2)
        if notes := self.vaults[sender].ready // 3:
            self.ship(sender, receiver, notes, self.rng.randint(-4, 0))

    def order_at_random(self):
        rng, branches = self.rng, list(self.vaults)
        order = self.post(ADMIN, "/print-orders", year=rng.choice([1990, 2500]), batches=3)
        path = f"/print-orders/{order}/deliveries"
        slots = [(day, branch) for day in [-2, -1, 0, 1, 7, 30, 31] for branch in branches]
        listed = {slot: rng.randint(1, 600) for slot in rng.sample(slots, rng.randint(0, 5))}
        items = {
            (day, branch): dict(to_branch_id=branch, due_day=on(day), notes=notes)
            for (day, branch), notes in listed.items()
        }
        call(ADMIN, path, {"items": list(items.values())}, "PUT")

        owed, unprinted = dict(sorted(listed.items())), 3000
        for branch in rng.choices(branches, k=rng.randint(0, 4)):
            notes, day = rng.randint(1, unprinted * 3 // 4), rng.randint(-4, 0)
            sent = dict(order_id=order, to_branch_id=branch, notes=notes, day=on(day))
            printing, fate = post(ADMIN, "/printings", **sent), rng.random()
            if fate < 0.25:
                post(ADMIN, f"/movements/{printing}/void")
                continue
            if fate < 0.5:
                post(self.cashiers[branch], "/arrivals", movement_id=printing)
                self.vaults[branch].ready += notes
            else:
                self.await_movement(printing, branch, notes, day)
            unprinted -= notes
            take_off(owed, notes, [slot for slot in owed if slot[1] == branch])

        if rng.random() < 0.2:
            call(ADMIN, f"/print-orders/{order}/cancel", {})
            unprinted = 0
        take_off(owed, max(sum(owed.values()) - unprinted, 0), reversed(list(owed)))

        lines = [dict(items[slot], outstanding=notes) for slot, notes in owed.items()]
        expect_equal(call(ADMIN, path), {"items": lines})
        self.awaited += [(*slot, "order_id", order, notes) for slot, notes in owed.items() if notes]
        self.unscheduled += unprinted - sum(owed.values())

    def short_days(self, branch, days, sent=0, received=0):
        vault = self.vaults[branch]
        incoming = [(due, notes) for due, to, *_, notes in self.awaited if to == branch]
        incoming.append((vault.transit_days, received))
        share = Fraction(vault.issued, sum(each.issued for each in self.vaults.values()) or 1)
        for_holiday = ceil(share * ceil(Fraction(self.circulating * 7, 1000)))

        on_hand = vault.ready - sent + sum(notes for due, notes in incoming if due == 0)
        for day in range(1, days + 1):
            on_hand += sum(notes for due, notes in incoming if due == day)
            on_hand -= Fraction(vault.issued, vault.days_traded)
            if on_hand < (for_holiday if day == self.holiday else 0):
                yield day
            on_hand += Fraction(vault.reusable, vault.days_traded)

    def model_vault(self, branch, days):
        vault = self.vaults[branch]
        needs = next(
            notes
            for notes in count(0, self.bundle)
            if all(day < vault.transit_days for day in self.short_days(branch, days, 0, notes))
        )
        could_ship = range(0, vault.ready + 1, self.bundle)
        safe = [notes for notes in could_ship if not any(self.short_days(branch, days, notes))]
        line = dict(branch_id=branch, needs=needs, spare=max(safe, default=0), unmet=needs)
        if day := next(self.short_days(branch, days), None):
            line["short_on"] = on(day)
        return line

    def model_plan(self, days):
        lines, shipments = [self.model_vault(branch, days) for branch in self.vaults], []
        spare = {line["branch_id"]: line["spare"] for line in lines}
        short = [line for line in lines if "short_on" in line]
        for line in sorted(short, key=lambda line: (line["short_on"], line["branch_id"])):
            branch = line["branch_id"]
            while line["unmet"] and any(spare.values()):
                sender = min(spare, key=lambda each: (-spare[each], each))
                notes = min(line["unmet"], spare[sender])
                shipments.append(dict(from_branch_id=sender, to_branch_id=branch, notes=notes))
                spare[sender] -= notes
                line["unmet"] -= notes
            if day := next(self.short_days(branch, days, 0, line["needs"] - line["unmet"]), None):
                line["still_short_on"] = on(day)

        overdue = [
            {"branch_id": branch, "due_day": on(due), "notes": notes, id_name: its_id}
            for due, branch, id_name, its_id, notes in sorted(self.awaited)
            if due < 0
        ]
        return dict(
            vaults=lines, shipments=shipments, overdue=overdue, unscheduled=self.unscheduled
        )

    def checked_plan(self, days):
        plan = call(ADMIN, f"/denominations/{self.id}/supply-plan?days={days}")
        expect_equal(plan, self.model_plan(days))
        return plan


def take_off(owed, notes, slots):
    for slot in slots:
        taken = min(owed[slot], notes)
        owed[slot] -= taken
        notes -= taken


def short_dates(lines, name="short_on"):
    return {line["branch_id"]: line[name] for line in lines if name in line}


def check_a_world(world):
    """Returns how many shipments its plan had."""
    days = world.rng.choice([1, 7, 30, 30, 90])
    shortages = [
        item
        for item in call(ADMIN, "/shortages")["items"]
        if item["denomination_id"] == world.id and item["short_on"] <= on(days)
    ]
    expect_equal(short_dates(world.checked_plan(days)["vaults"]), short_dates(shortages))

    for _ in range(world.rng.randint(0, 3)):
        world.ship_at_random()
    for _ in range(world.rng.randint(0, 3)):
        world.order_at_random()
    plan = world.checked_plan(days)
    for shipment in plan["shipments"]:
        world.ship(**shipment)

    after = world.checked_plan(days)
    short = short_dates(after["vaults"])
    expect_equal(after["shipments"], [])
    expect_equal(short, short_dates(plan["vaults"], "still_short_on"))
    expect_equal([sent for sent in plan["shipments"] if sent["from_branch_id"] in short], [])
    return len(plan["shipments"])


def check_a_busy_order(cashiers):
    """Its printings and deliveries are all overdue, so one plan shows where every note is."""
    north, south, west, *_ = cashiers
    busy = post(ADMIN, "/denominations", face_value=500, bundle_size=1, policy=POLICY)
    order = post(ADMIN, "/print-orders", denomination_id=busy, year=2000, batches=5)

    def print_and_void(branch):
        sent = dict(order_id=order, to_branch_id=branch, notes=2500, day=on(-99))
        post(ADMIN, f"/movements/{post(ADMIN, '/printings', **sent)}/void")

    def schedule(branch):
        item = dict(to_branch_id=branch, due_day=on(-1), notes=3000)
        reply = call(ADMIN, f"/print-orders/{order}/deliveries", {"items": [item]}, "PUT")
        assert reply["items"] in [[dict(item, outstanding=left)] for left in [0, 500, 2500, 3000]]

    def count_notes(days):
        plan = call(ADMIN, f"/denominations/{busy}/supply-plan?days={days}")
        expect_equal(sum(item["notes"] for item in plan["overdue"]) + plan["unscheduled"], 5000)

    jobs = [(print_and_void, south), (print_and_void, west), (schedule, north), (schedule, south)]
    jobs += [(count_notes, 1), (count_notes, 365)]
    with ThreadPoolExecutor(len(jobs)) as pool:
        list(pool.map(lambda job, given: [job(given) for _ in range(150)], *zip(*jobs)))


def check_the_largest_figures(cashiers):
    """One vault issues half of all the notes in a day, and another holds the rest."""
    (needy, cashier), (rich, _), *_ = cashiers.items()
    half = MAX_NOTES // 2
    largest = post(ADMIN, "/denominations", face_value=10**12, bundle_size=1, policy=POLICY)
    for branch in [needy, rich]:
        post(ADMIN, "/openings", denomination_id=largest, branch_id=branch, notes=half)
    post(cashier, "/issues", denomination_id=largest, bank_id=1, bundles=half)
    post(ADMIN, "/holidays", name="x", uplift_percent=500, first_day=on(1), last_day="9999-12-31")

    order = post(ADMIN, "/print-orders", denomination_id=largest, year=9999, batches=10**9)
    due_days = ["1900-01-01", *map(on, range(498)), "9999-12-31"]
    each = MAX_NOTES // len(due_days)
    items = [dict(to_branch_id=needy, due_day=day, notes=each) for day in due_days]
    call(ADMIN, f"/print-orders/{order}/deliveries", {"items": items}, "PUT")

    plan = call(ADMIN, f"/denominations/{largest}/supply-plan?days=365")
    expect_equal(plan["vaults"][0]["needs"], (365 + 5) * half - 366 * each)
    expect_equal(plan["shipments"], [dict(from_branch_id=rich, to_branch_id=needy, notes=half)])
    expect_equal([item["due_day"] for item in plan["overdue"]], ["1900-01-01"])


avoid_midnight()  # A plan is only good on its own day.

with running():
    post(ADMIN, "/banks", name="Harbour")
    cashiers = dict(add_branch(number) for number in range(5))
    shipped = sum(check_a_world(World(seed, cashiers)) for seed in range(1, 61))
    assert shipped >= 30, "the random books are too easy to plan for"
    check_a_busy_order(cashiers)
    check_the_largest_figures(cashiers)
