# Several Insurers, One Loss

Settles a loss that overlapping insurance policies cover, with their deductibles, sublimits, excess layers and clashing other-insurance clauses. It says what each insurer pays for each item, and what the owner bears. It's a library in Stet, with a small command that drives it.

## The command

    stet build
    tmp/main examples/warehouse.json

```
Item               Loss    Property       Goods  Equipment    Umbrella     Owner
building     900,000.00  799,000.00        0.00       0.00  101,000.00      0.00
stock        450,000.00        0.00  200,000.00       0.00  245,000.00  5,000.00
forklifts     80,000.00    1,000.00        0.00  50,000.00   29,000.00      0.00
sign           4,200.50        0.00        0.00       0.00        0.00  4,200.50
Total      1,434,200.50  800,000.00  200,000.00  50,000.00  375,000.00  9,200.50
```

Each policy's remaining limit and each insurer's total follow. With no file, it reads standard input. It exits with 1 for a mistake in the case, 2 for a wrong option or a file that it can't read, and 3 if output was lost.

## A case

A case is JSON, like [examples/warehouse.json](examples/warehouse.json). Amounts have up to two decimal places.

| Field | Meaning |
|-|-|
| `sharing` | `"by_limits"` or `"equal_shares"`: how policies that pay together divide an item |
| `items` | Each has a `name` and a `loss` |
| `policies` | See below |
| `rulings` | Optional. The table for clashing clauses. `{"in_order": ["pro rata", "excess"]}` has policies with the first clause pay until they run out, and `{"together": ["excess", "escape"]}` has the two share |

| A policy's field | Meaning |
|-|-|
| `name`, `insurer` | An insurer may have several policies |
| `covers` | The names of the items in its scope |
| `limit` | What remains of its limit |
| `sublimits` | Optional. Each has `covers` and a remaining `limit`, for those items together |
| `deductible` | Optional. Taken once for the whole loss |
| `excess_of` | Optional. Makes it an excess policy, whose cover begins at this much loss on its items |
| `clause` | Optional, and `"none"` if it's left out. Any name for its kind of other-insurance clause |

Policies with the same `excess_of` form a layer, and lower layers pay first. Where two policies in a layer cover the same item and have different clauses, the table needs a ruling on them, even if one is `"none"`. [NOTES.md](NOTES.md) has the finer rules, and the choices that were made where the brief is silent.

## The library

In a file in src/:

```stet
import ./cases { Case, Item, Policy }
import ./settlement { settle }

fn main() {
  roof = Item { name: "roof", loss: 1250.50 }
  home = Policy { name: "Home", insurer: "Acme", covers: Set.of(["roof"]), limit: 1000 }
  settlement = settle(Case { sharing: :by_limits, items: [roof], policies: [home] })
  Console.print("the owner bears {settlement.owner_bears}")  // 250.50
}
```

`settle` fails with a `cases.Mistake` if the case isn't valid, and `Case.from_json` reads one. To follow the code, start at src/settlement.stet, and go on to apportion, layers, sharing, clauses and reapportion.

## What's proved, and what's tested

These are proved of every settlement that `settle` returns (src/guarantees.stet):
- For each item, the payments and the owner's portion add up to its loss, to the cent.
- No policy pays more than its limit, or more than a sublimit, across all the items together.
- No policy pays for an item outside its scope.
- A policy pays no more than the amount by which the loss on its items exceeds its `excess_of` plus its deductible. So an excess policy pays nothing until the loss reaches the point where its cover begins.
- The totals for each policy, each insurer and the owner are the sums of the items' figures.

Those hold because every payment goes through a ledger that can't exceed them. That the worked-out shares fit the ledger in full is checked on every call, and the program would stop if one didn't. Amounts can't be negative, which their type checks.

The proofs don't say that the insurers pay enough, or that the right one pays. That's only tested, by examples and on random cases against independent models: the shares, the order of clauses and layers, that the owner gets all that the cover allows, and that the order of entry doesn't matter. The models for the owner's total cover one item on any terms, and several items with no deductibles or excess layers. Reading a case, refusing a bad one and printing the report are also only tested.

A case with 20 policies and 50,000 items of 30 kinds takes about 2 seconds. Time grows with the number of items whose cover differs: 5,000 of those took from under a second to 20 seconds.
