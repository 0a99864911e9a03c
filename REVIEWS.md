# Reviews

## 2027-01-07, at e0239ec

### What was tried
- Over a million runs of the built program on random cases of up to 8 items and 8 policies, with and without a least contribution. They were compared with a separate model of the most that can be paid, with each policy alone, and with the same case reordered, scaled up, or with a policy added or deleted. Waiting in turn and two of the working's tables were checked too. That found bug 1.
- Amounts from a cent to 10^12 in one case, with circles of rulings and sublimits that overlap in part. None panicked or took over a second.
- Schedules of 2,000 sublimits with partners, clauses and umbrellas, and blocks of up to 300 flats with a policy each. That found bug 2.
- Odd numbers, repeated and unknown fields, an empty case, control characters in names, a folder for a file, a full disk, and the program piped into itself. All were handled well, and the 24 given cases print as given.

### Bug 1: an excess policy that pays nothing moves large sums between the insurers beneath it

```json
{"sharing": "equal_shares",
 "items": [{"name": "annex", "loss": 10000}, {"name": "machines", "loss": 200000},
           {"name": "stock", "loss": 200000}, {"name": "works", "loss": 200000}],
 "policies": [
  {"name": "Blanket", "insurer": "Acme", "covers": ["annex", "machines", "stock", "works"], "limit": 200000},
  {"name": "Buildings", "insurer": "Borough", "covers": ["annex", "works"], "limit": 500000},
  {"name": "Plant", "insurer": "Crown", "covers": ["machines"], "limit": 500000},
  {"name": "Goods", "insurer": "Delta", "covers": ["stock"], "limit": 80000}]}
```

Settle that, and then again with this policy added. The loss is far below its cover.

```json
{"name": "Umbrella", "insurer": "Eagle", "covers": ["works"], "limit": 1000000, "excess_of": 5000000}
```

| What the program has each pay | Blanket | Buildings | Plant | Goods | Umbrella | Owner |
|-|-:|-:|-:|-:|-:|-:|
| Without Umbrella | 200,000.00 | **195,573.77** | **134,426.23** | 80,000.00 | | 0.00 |
| With Umbrella | 200,000.00 | **144,426.23** | **185,573.77** | 80,000.00 | 0.00 | 0.00 |

**The right answer** is the same totals both times. Rule 8 in NOTES.md says that bringing in an excess policy never lowers what a policy beneath it pays in all, but for odd cents. Here 51,147.54 moves from Borough to Crown, with no warning. No exception applies, since there's no least contribution, sublimit or deductible, and nothing was renamed.

A primary policy on `works` with a limit of 0, added in place of Umbrella, moves the same sum. So the bills depend on whether the adjuster enters a policy that's already spent. Sums also move between excess policies in one layer, when a higher one is added. The random test of rule 8 doesn't see this, because it sets the top layer's limit to 0 and never takes the policy out.

### Bug 2: with a least contribution, a block of 300 flats takes over two and a half minutes

Each tenant has a policy. Half of the flats lose 10,000, and are also under a master policy. The rest lose 80. This prints the case:

```python
import json
flats = [f"flat{k:03}" for k in range(300)]
print(json.dumps({"sharing": "by_limits", "least_contribution": 100,
  "items": [{"name": f, "loss": 80 if k % 2 else 10000} for k, f in enumerate(flats)],
  "policies": [{"name": "Master", "insurer": "Acme", "covers": flats[::2], "limit": 2000000}]
    + [{"name": f"T{k:03}", "insurer": "B", "covers": [f], "limit": 20000} for k, f in enumerate(flats)]}))
```

**It should take seconds.** It's a small case, which takes 0.02 s with no least contribution, and 0.01 s with the 150 excused policies deleted. Settling it again for each of them, as the ticket describes, would come to about 3 s.

The program took 154 s and 166 s, and excused the right policies. It took 1.6 s for 100 flats, and 29 s for 200. README.md warns that policies are tried again, but gives figures only for 20 of them.

### For the owner to decide
README.md or NOTES.md names each of these gaps. Each was tried, and could hurt someone. Only the first gets a warning in the report.

1. **Sublimits that overlap in part.** x, y and z each lose 100, and a policy has sublimits of 100 on x and y, and on y and z. It pays 200. Add a policy with a limit of 1 on x and z, and the owner gets only 101.
2. **One more policy can cost the owner.** x loses 100 and y 900. One policy has 900 on y, and another covers both in excess of 500, so all is paid. Add a policy on x with a cent left and a deductible of 99, and the owner bears 99.
3. **Excess policies that differ in scope can leave the owner short.** In the example under "Limits" in README.md, the owner bears 50 where 25 was possible.
4. **A deductible stays where it falls.** x and y each lose 100. A covers both with a deductible of 100, and B covers x in full. The owner bears 50 of y, and would bear nothing if the deductible fell on x.
5. **An item's name can move large sums.** In bug 1's first case, rename `machines` to `aa`, and Plant pays 188,852.46 in place of 134,426.23.
6. **Some trifling sums are still asked for, and the report doesn't say why** (NOTES.md, question 1). With a least contribution of 100, a policy with 50 left still pays it beneath an umbrella. Read by itself, the ticket would excuse it.
7. **With a least contribution, an excess policy can change who is excused** (question 3), even if it pays nothing and the sum isn't near the threshold. w loses 20 and x 100, in equal shares, with a least contribution of 100. B and C cover both, with limits of 150 and 1,000. So does D, with a limit of 50, a deductible of 2 and a clause that waits. B is excused, and C pays 120. Add a policy on w in excess of 20, and an odd cent breaks their tie: C is excused, and B pays 120.

One more isn't written down. "First by name" puts every capital before every small letter, so in a tie `Zenith` is excused and `acme` pays it all.
