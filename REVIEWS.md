# Reviews

## 2027-01-07, at e0239ec

### What was tried
- Over a million runs of the built program on random cases of up to 8 items and 8 policies, with and without a least contribution. They were compared with a separate model of the most that can be paid, with each policy alone, and with the same case reordered, scaled up, or with a policy added or deleted. Waiting in turn and two of the working's tables were checked too. That found bug 1.
- Amounts from a cent to 10^12 in one case, with circles of rulings and sublimits that overlap in part. None panicked or took over a second.
- Schedules of 2,000 sublimits with partners, clauses and umbrellas, and blocks of up to 300 flats with a policy each. That found bug 2.
- Odd numbers, repeated and unknown fields, an empty case, control characters in names, a folder for a file, a full disk, and the program piped into itself. All were handled well, and the 24 given cases print as given.

### Bug 1: an excess policy that pays nothing moves large sums between the insurers beneath it

```json
{"sharing": "equal_shares",
 "items": [{"name": "annex", "loss": 10000}, {"name": "machines", "loss": 200000},
           {"name": "stock", "loss": 200000}, {"name": "works", "loss": 200000}],
 "policies": [
  {"name": "Blanket", "insurer": "Acme", "covers": ["annex", "machines", "stock", "works"], "limit": 200000},
  {"name": "Buildings", "insurer": "Borough", "covers": ["annex", "works"], "limit": 500000},
  {"name": "Plant", "insurer": "Crown", "covers": ["machines"], "limit": 500000},
  {"name": "Goods", "insurer": "Delta", "covers": ["stock"], "limit": 80000}]}
```

Settle that, and then again with this policy added. The loss is far below its cover.

```json
{"name": "Umbrella", "insurer": "Eagle", "covers": ["works"], "limit": 1000000, "excess_of": 5000000}
```

| What the program has each pay | Blanket | Buildings | Plant | Goods | Umbrella | Owner |
|-|-:|-:|-:|-:|-:|-:|
| Without Umbrella | 200,000.00 | **195,573.77** | **134,426.23** | 80,000.00 | | 0.00 |
| With Umbrella | 200,000.00 | **144,426.23** | **185,573.77** | 80,000.00 | 0.00 | 0.00 |

**The right answer** is the same totals both times. Rule 8 in NOTES.md says that bringing in an excess policy never lowers what a policy beneath it pays in all, but for odd cents. Here 51,147.54 moves from Borough to Crown, with no warning. No exception applies, since there's no least contribution, sublimit or deductible, and nothing was renamed.

A primary policy on `works` with a limit of 0, added in place of Umbrella, moves the same sum. So the bills depend on whether the adjuster enters a policy that's already spent. Sums also move between excess policies in one layer, when a higher one is added. The random test of rule 8 doesn't see this, because it sets the top layer's limit to 0 and never takes the policy out.

### Bug 2: with a least contribution, a block of 300 flats takes over two and a half minutes

Each tenant has a policy. Half of the flats lose 10,000, and are also under a master policy. The rest lose 80. This prints the case:

```python
import json
flats = [f"flat{k:03}" for k in range(300)]
print(json.dumps({"sharing": "by_limits", "least_contribution": 100,
  "items": [{"name": f, "loss": 80 if k % 2 else 10000} for k, f in enumerate(flats)],
  "policies": [{"name": "Master", "insurer": "Acme", "covers": flats[::2], "limit": 2000000}]
    + [{"name": f"T{k:03}", "insurer": "B", "covers": [f], "limit": 20000} for k, f in enumerate(flats)]}))
```

**It should take seconds.** It's a small case, which takes 0.02 s with no least contribution, and 0.01 s with the 150 excused policies deleted. Settling it again for each of them, as the ticket describes, would come to about 3 s.

The program took 154 s and 166 s, and excused the right policies. It took 1.6 s for 100 flats, and 29 s for 200. README.md warns that policies are tried again, but gives figures only for 20 of them.

### For the owner to decide
README.md or NOTES.md names each of these gaps. Each was tried, and could hurt someone. Only the first gets a warning in the report.

1. **Sublimits that overlap in part.** x, y and z each lose 100, and a policy has sublimits of 100 on x and y, and on y and z. It pays 200. Add a policy with a limit of 1 on x and z, and the owner gets only 101.
2. **One more policy can cost the owner.** x loses 100 and y 900. One policy has 900 on y, and another covers both in excess of 500, so all is paid. Add a policy on x with a cent left and a deductible of 99, and the owner bears 99.
3. **Excess policies that differ in scope can leave the owner short.** In the example under "Limits" in README.md, the owner bears 50 where 25 was possible.
4. **A deductible stays where it falls.** x and y each lose 100. A covers both with a deductible of 100, and B covers x in full. The owner bears 50 of y, and would bear nothing if the deductible fell on x.
5. **An item's name can move large sums.** In bug 1's first case, rename `machines` to `aa`, and Plant pays 188,852.46 in place of 134,426.23.
6. **Some trifling sums are still asked for, and the report doesn't say why** (NOTES.md, question 1). With a least contribution of 100, a policy with 50 left still pays it beneath an umbrella. Read by itself, the ticket would excuse it.
7. **With a least contribution, an excess policy can change who is excused** (question 3), even if it pays nothing and the sum isn't near the threshold. w loses 20 and x 100, in equal shares, with a least contribution of 100. B and C cover both, with limits of 150 and 1,000. So does D, with a limit of 50, a deductible of 2 and a clause that waits. B is excused, and C pays 120. Add a policy on w in excess of 20, and an odd cent breaks their tie: C is excused, and B pays 120.

One more isn't written down. "First by name" puts every capital before every small letter, so in a tie `Zenith` is excused and `acme` pays it all.

## 2027-01-07, again, at dfea9c7

The code is the same as above, so bugs 1 and 2 are still open. The numbers go on from there.

### What was tried
- 430,000 random cases of up to 7 items and 7 policies, each run again with one thing changed: a twin policy, a renamed one, a higher limit, no deductible or sublimit, a cent more of loss, an item with no loss, or an unrelated case entered beside it. Twins paid alike, unrelated cases left each other alone, and a spent or unreached policy never changed the owner's total.
- Among those, a separate model of the most that can be paid above deductibles, with no excess policy or one. The owner was never short.
- Also among those, each trifling policy that wasn't excused was deleted, to see who would have paid in its place. That found bug 5, and the case behind bug 3.
- Large cases of other shapes: tall towers, many layers, 200 policies that overlap, 1,000 flats and a table of 435 rulings. That found bug 4.
- The largest amount in losses, limits, deductibles and starting points at once, rulings of the wrong shape, empty scopes, nulls, a byte-order mark, and wide or right-to-left characters in names. All were handled well.

### Bug 3: an umbrella pays part of the owner's deductible, with millions of primary cover left

```json
{"sharing": "by_limits",
 "items": [{"name": "building", "loss": 1000000}, {"name": "stock", "loss": 1000000}],
 "policies": [
  {"name": "Blanket", "insurer": "Acme", "covers": ["building", "stock"], "limit": 5000000, "deductible": 50000},
  {"name": "Quake", "insurer": "Borough", "covers": ["building"], "limit": 1000000, "deductible": 200000},
  {"name": "Umbrella", "insurer": "Eagle", "covers": ["building", "stock"], "limit": 1000000, "excess_of": 100000}]}
```

| What the program has each pay | Blanket | Quake | Umbrella | Owner |
|-|-:|-:|-:|-:|
| Without Umbrella | 1,816,666.67 | 133,333.33 | | 50,000.00 |
| Without Quake | 1,950,000.00 | | 0.00 | 50,000.00 |
| With all three | 1,816,666.67 | 133,333.33 | **13,888.89** | **36,111.11** |

**The right answer** is that Umbrella pays nothing, and the owner bears 50,000. By NOTES.md, the lowest deductible on an item applies, which is 25,000 on each. Umbrella's starting point of 100,000 is met first by those, and has room for both. And an excess policy doesn't pay a deductible beneath it, unless its items get less than it would pay alone or a lower starting point has moved. Here they get 1,950,000 against 1,000,000, and there's no lower one.

The program bills Eagle for 13,888.89 of the stock, with no warning. Its own working says that Umbrella waits for Blanket there, and that Blanket isn't used up. The bill is the same if Quake has just 1.00 of its limit left.

### Bug 4: 300 separate sites, each with a primary and an excess policy, take seven minutes

There's no least contribution, no sublimit, and no policy on more than one site. This prints the case:

```python
import json
sites = {f"site{k:03}": 100000 + 1000 * k for k in range(300)}
print(json.dumps({"sharing": "by_limits",
  "items": [{"name": s, "loss": 500000} for s in sites],
  "policies": [p for s, limit in sites.items() for p in (
    {"name": f"P-{s}", "insurer": "Acme", "covers": [s], "limit": limit, "deductible": 1000},
    {"name": f"X-{s}", "insurer": "Eagle", "covers": [s], "limit": 1000000, "excess_of": limit})]}))
```

**It should take seconds.** Running the program once for each site takes 0.14 s in all, and gives the same totals. The whole case takes under 3 s if every `excess_of` is 100,000.

The program took 427 s, and its totals were right. It took 3.6 s for 100 sites, and 100 s for 200. With random losses and limits, 300 sites took 150 s. README.md doesn't say that the number of layers matters.

### Bug 5: an odd cent keeps a policy from being excused

```json
{"sharing": "by_limits", "least_contribution": 100,
 "items": [{"name": "house", "loss": 20000}, {"name": "shed", "loss": 636}, {"name": "stock", "loss": 3000}],
 "policies": [
  {"name": "Home", "insurer": "Acme", "covers": ["house", "shed", "stock"], "limit": 100000, "deductible": 500},
  {"name": "Shed", "insurer": "Borough", "covers": ["shed"], "limit": 5000, "deductible": 250},
  {"name": "Gap", "insurer": "Crown", "covers": ["house", "shed", "stock"], "limit": 10000, "clause": "excess"}],
 "rulings": [{"in_order": ["none", "excess"]}]}
```

**The right answer** is `Excused: Shed would have paid 18.38.` The ticket excuses it, and README.md makes an exception only if the owner, a higher layer or a policy that waits would have to make up the sum. None would. With Shed deleted, Home pays all of the 18.38, Gap still pays exactly 500.00, and the owner still bears nothing.

The program asks Borough for 18.38, and excuses nobody. It does excuse Shed if the shed's loss is 635 or 637, and fails to for 5 of the 100 whole losses from 600 to 699. Deleting Shed moves one cent of Gap's 500.00 from the house to the shed. The letter of NOTES.md ("would pay more for its items") covers that, but nobody pays in Shed's place, so rounding alone decides who gets a bill.

### For the owner to decide
These go on from the list above. Each follows from a rule in README.md or NOTES.md, and none gets a warning in the report.

8. **A cent more of loss can cost the owner a whole deductible.** x loses 100,000 and y 50,000. A has 200,000 on x, B has 200,000 on y with a deductible of 50,000, and an umbrella covers both in excess of 100,000. The owner bears nothing. If y loses 50,000.01, the owner bears 50,000.
9. **"Check by hand" is left out when it's an insurer that pays too much.** Take gap 1's case, and add an umbrella on all three items in excess of 100. The policy with the sublimits pays 100 where it could pay 200, and the umbrella pays 199 where 99 would do. The owner bears nothing, so there's no line.
10. **A policy whose clause waits can pay, though those ahead of it could have paid everything.** x and y each lose 100, in equal shares. A has 100 on both and B has 100 on x, and they pay it all. Add C on y, with a clause that waits, and it pays 33.33 while B keeps that much of its limit.
11. **Two policies with deductibles can leave the owner none to bear.** x and y each lose 100,000. A and B each have 1,000,000 on both, with a deductible of 10,000. A has a sublimit of 90,000 on x, and B has one on y. They pay the whole 200,000, so the owner gains by having the sublimits.
12. **A policy's name can move whole sums too,** though README.md warns only of items' names. x, y and z each lose 200, in equal shares. A and B each have 1,000 on all three. A has a sublimit of 150 on x and y, and B one of 100 on x and z. Each pays 300. Rename A to C, and it pays 350.
