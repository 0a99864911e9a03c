#!/usr/bin/env python3
# Settles large cases with the built program, and checks its speed and the report that it prints.
import collections
import json
import os
import random
import subprocess
import time

# Time limits for one run, in seconds. The usual one is several times what the slowest case needs,
# and the short one is for the cases that have to be quick. The working may add only so much.
USUAL_LIMIT = 30
SHORT_LIMIT = 10
MORE_FOR_WORKING = 10

# `rows` has each item's row, in cents: its loss, the payments and the owner's portion. `excused`
# has the report's lines on excused policies.
Report = collections.namedtuple("Report", "rows excused")


def make_case(item_count, kind_count, sharing):
    """Items of one kind have the same cover. There are 20 policies, in three layers."""
    rng = random.Random(1)
    losses = {f"i{n}": rng.randrange(100_000) for n in range(item_count)}
    kinds = [list(losses)[kind::kind_count] for kind in range(kind_count)]
    total = sum(losses.values())
    policies = []
    for n in range(20):
        covered = rng.sample(kinds, kind_count // 3)
        policies.append({
            "name": f"p{n}",
            "insurer": f"insurer{n % 7}",
            "covers": sum(covered, []),
            "limit": rng.randrange(total // 10),
            "sublimits": [
                {"covers": sum(covered[start::step], []), "limit": rng.randrange(total // 12)}
                for start, step in [(0, 2), (0, 4), (1, 3 if n % 4 == 0 else 2)]
            ],
            "excess_of": 0 if n < 14 else total // 10 if n < 17 else total // 5,
            "deductible": rng.randrange(50_000),
            "clause": rng.choice("abc"),
        })

    return {
        "sharing": sharing,
        "items": [{"name": name, "loss": loss} for name, loss in losses.items()],
        "policies": policies,
        "rulings": [{"in_order": ["a", "b"]}, {"in_order": ["b", "c"]}, {"together": ["a", "c"]}],
    }


def make_schedule(item_count, with_partners):
    """One policy has a sublimit on each item. With partners, many of its payments have to move."""
    rng = random.Random(1)
    losses = {f"i{n}": rng.randrange(100_000) for n in range(item_count)}
    names, total = list(losses), sum(losses.values())

    def policy(name, covers, limit, sublimits=()):
        return {
            "name": name,
            "insurer": name,
            "covers": covers,
            "limit": limit,
            "sublimits": [{"covers": [item], "limit": rng.randrange(100_000)} for item in sublimits],
            "excess_of": 0,
            "deductible": 0,
        }

    policies = [policy("A", names, total // 3 if with_partners else total, sublimits=names)]
    if with_partners:
        policies += [policy("B", names[::2], total), policy("C", names[1::2], total // 20)]

    items = [{"name": name, "loss": loss} for name, loss in losses.items()]
    return {"sharing": "equal_shares", "items": items, "policies": policies}


def make_spare_schedule(item_count):
    """The policy with a sublimit on each item is the one that makes up for the payments that move."""
    case = make_schedule(item_count, with_partners=True)
    schedule, wide, _ = case["policies"]
    names, evens, total = schedule["covers"], wide["covers"], wide["limit"]
    schedule.update(covers=evens, sublimits=schedule["sublimits"][::2], limit=total)
    wide.update(covers=names, limit=total // 2)
    return case


def make_ample_case(item_count):
    """With ten times the cover and no deductibles, some policies can do without others."""
    case = make_case(item_count, 30, "by_limits")
    for policy in case["policies"]:
        policy["deductible"] = 0
        for terms in [policy, *policy["sublimits"]]:
            terms["limit"] *= 10

    return case


def make_sites(count):
    """Each site has a primary and an excess policy, and no two have the same starting point."""
    limits = {f"site{n:03}": 100_000 + 1000 * n for n in range(count)}
    policies = []
    for site, limit in limits.items():
        terms = {"insurer": "Acme", "covers": [site], "sublimits": []}
        policies += [
            {**terms, "name": f"P-{site}", "limit": limit, "excess_of": 0, "deductible": 1000},
            {**terms, "name": f"X-{site}", "limit": 1_000_000, "excess_of": limit, "deductible": 0},
        ]

    items = [{"name": site, "loss": 500_000} for site in limits]
    return {"sharing": "by_limits", "items": items, "policies": policies}


def make_flats(count):
    """Each flat has a policy. Every other one is also under Master, and the rest lose a trifle."""
    flats = [f"flat{n:03}" for n in range(count)]
    terms = {"insurer": "Acme", "sublimits": [], "excess_of": 0, "deductible": 0}
    return {
        "sharing": "by_limits",
        "least_contribution": 100,
        "items": [{"name": flat, "loss": 80 if n % 2 else 10_000} for n, flat in enumerate(flats)],
        "policies": [{**terms, "name": "Master", "covers": flats[::2], "limit": 2_000_000}] + [
            {**terms, "name": f"T{n:03}", "covers": [flat], "limit": 20_000}
            for n, flat in enumerate(flats)
        ],
    }


def run(case, options, time_limit):
    """Returns what's printed, and how many seconds that took."""
    started = time.monotonic()
    output = subprocess.run(
        [os.environ["PROGRAM"], *options], input=json.dumps(case), text=True, stdout=subprocess.PIPE,
        check=True, timeout=time_limit,
    ).stdout
    return output, time.monotonic() - started


def cents(cell):
    return int(cell.replace(",", "").replace(".", ""))


def read_report(case, output):
    lines = output.splitlines()
    rows = [line.split() for line in lines[1:1 + len(case["items"])]]
    return Report(
        rows={row[0]: [cents(cell) for cell in row[1:]] for row in rows},
        excused=[line for line in lines if line.startswith("Excused:")],
    )


def check_payments(case, rows):
    for item in case["items"]:
        loss, *portions = rows[item["name"]]
        assert loss == item["loss"] * 100 == sum(portions) and min(portions) >= 0, item

    def total(column, names):
        return sum(rows[name][column] for name in names)

    for column, policy in enumerate(case["policies"], 1):
        paid = total(column, rows)
        start = (policy["excess_of"] + policy["deductible"]) * 100
        assert paid == total(column, policy["covers"]) <= policy["limit"] * 100, policy["name"]
        assert paid <= max(total(0, policy["covers"]) - start, 0), policy["name"]
        for sublimit in policy["sublimits"]:
            assert total(column, sublimit["covers"]) <= sublimit["limit"] * 100, policy["name"]

    assert total(-1, rows) < total(0, rows) / 2, "these policies cover most of the loss"


def check_working(case, rows, plain, explained):
    report = plain.partition("\nCheck by hand")[0]
    assert explained.startswith(report) and explained.endswith(plain[len(report):])

    tables = explained[len(report) + 1:].split("\n\n")
    if not any(row[-1] for row in rows.values()):
        tables.insert(0, "")  # The owner bears nothing, so there's no table of reasons.

    reasons, steps, shares = [table.splitlines()[1:] for table in tables[:3]]
    borne, named = collections.Counter(), collections.Counter()
    for item, *_, last_word, amount in map(str.split, reasons):
        borne[item] += cents(amount)
        named[last_word] += cents(amount)

    assert all(borne[item] == row[-1] for item, row in rows.items())
    for policy in case["policies"]:
        assert named[policy["name"]] <= (policy["excess_of"] + policy["deductible"]) * 100

    assert len(steps) == len(case["policies"])
    assert len(shares) == sum(len(policy["covers"]) for policy in case["policies"])


def settle(title, case, time_limit=USUAL_LIMIT):
    """Times the case with and without its working, checks both, and returns the report."""
    plain, seconds = run(case, [], time_limit)
    report = read_report(case, plain)
    check_payments(case, report.rows)

    explained, with_working = run(case, ["--explain"], min(seconds + MORE_FOR_WORKING, time_limit))
    check_working(case, report.rows, plain, explained)
    print(f"{title}: {seconds:.1f} s, or {with_working:.1f} s with the working")
    return report


def test_many_items():
    settle("50,000 items of 30 kinds", make_case(50_000, 30, "by_limits"))
    settle("2,000 items of 2,000 kinds", make_case(2000, 2000, "equal_shares"))


def test_many_sublimits():
    settle("5,000 sublimits", make_schedule(5000, with_partners=False))
    settle("5,000 sublimits, with payments to move", make_schedule(5000, with_partners=True))
    settle("2,500 sublimits, with payments to make up", make_spare_schedule(5000))


def test_schedule_has_known_totals_with_or_without_unreached_sublimits():
    case = make_schedule(2000, with_partners=True)
    rows = settle("2,000 sublimits", case, SHORT_LIMIT).rows
    totals = [sum(column) for column in zip(*rows.values())]
    assert totals == [100_729_220_00, 33_576_406_00, 50_374_437_00, 5_036_461_00, 11_741_916_00], totals

    losses = {item["name"]: item["loss"] for item in case["items"]}
    sublimits = case["policies"][0]["sublimits"]
    sublimits[:] = [each for each in sublimits if each["limit"] < losses[each["covers"][0]]]
    assert len(sublimits) < 2000 and settle("only those that are reached", case).rows == rows


def test_excusing_costs_the_owner_nothing_when_every_payment_is_trifling():
    case = make_ample_case(10_000)
    before = settle("10,000 items", case)
    after = settle("10,000 items, all trifling", {**case, "least_contribution": 10**12})
    assert sum(row[-1] for row in after.rows.values()) <= sum(row[-1] for row in before.rows.values())

    excused = [line.split()[1] for line in after.excused]
    assert excused
    for column, policy in enumerate(case["policies"], 1):
        assert policy["name"] not in excused or not any(row[column] for row in after.rows.values())


def test_each_site_is_paid_by_its_own_policies():
    report = settle("300 sites", make_sites(300), SHORT_LIMIT)
    for n, row in enumerate(report.rows.values()):
        pays = [(100_000 + 1000 * n) * 100, (399_000 - 1000 * n) * 100]
        assert row == [500_000_00] + [0, 0] * n + pays + [0, 0] * (299 - n) + [1000_00], n


def test_tenants_are_excused_only_under_the_master_policy():
    report = settle("300 flats", make_flats(300), SHORT_LIMIT)
    for n, row in enumerate(report.rows.values()):
        tenant_pays = [80_00, 0] + [0] * n + [80_00] + [0] * (300 - n)
        assert row == (tenant_pays if n % 2 else [10_000_00, 10_000_00] + [0] * 301), n

    assert report.excused == [f"Excused: T{n:03} would have paid 99.01." for n in range(0, 300, 2)]


if __name__ == "__main__":
    test_many_items()
    test_many_sublimits()
    test_schedule_has_known_totals_with_or_without_unreached_sublimits()
    test_excusing_costs_the_owner_nothing_when_every_payment_is_trifling()
    test_each_site_is_paid_by_its_own_policies()
    test_tenants_are_excused_only_under_the_master_policy()
