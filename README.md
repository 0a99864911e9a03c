# Several Insurers, One Loss

This program settles a loss that several insurance policies cover at once. You enter the damaged items and the policies. It says what each insurer pays for each item, and what the items' owner has to bear. It's a library in Stet, with a small command that drives it.

## Settling a loss

You describe the loss in a JSON file, which is called a *case*. In examples/shop.json, two policies cover a shop's fittings, and one of them also covers its stock, up to 1,000.

```json
{
  "sharing": "by_limits",
  "items": [
    {"name": "fittings", "loss": 8000},
    {"name": "stock", "loss": 1250.50}
  ],
  "policies": [
    {"name": "Shop", "insurer": "Acme", "covers": ["fittings", "stock"], "limit": 30000,
     "sublimits": [{"covers": ["stock"], "limit": 1000}]},
    {"name": "Landlord", "insurer": "Borough", "covers": ["fittings"], "limit": 10000}
  ]
}
```

Build the command, and give it the case.

    stet build
    tmp/main examples/shop.json

```
Item          Loss      Shop  Landlord   Owner
fittings  8,000.00  6,000.00  2,000.00    0.00
stock     1,250.50  1,000.00      0.00  250.50
Total     9,250.50  7,000.00  2,000.00  250.50

Policy    Insurer      Pays  Limit left
Shop      Acme     7,000.00   23,000.00
Landlord  Borough  2,000.00    8,000.00

Acme pays        7,000.00
Borough pays     2,000.00
The owner bears    250.50
```

The policies share the fittings three to one, as their limits are. [examples/warehouse.json](examples/warehouse.json) is a larger case.

With no file, the command reads standard input. It exits with 1 for a mistake in the case, 2 for a wrong option or an unreadable file, 3 if output was lost, and 141 if the reader of a pipe went away.

## What goes in a case

Amounts have up to two decimal places. Each item has a `name` and a `loss`. Each policy has a `name`, an `insurer` and these terms, of which only the first two are required.

| Field | Meaning |
|-|-|
| `covers` | These items are the policy's *scope*. |
| `limit` | This is the most that it can still pay. |
| `sublimits` | Each is a further `limit` on the items that it `covers`, together. It's *reached* if it's less than their loss. |
| `deductible` | The policy doesn't pay this much of the loss, taken once for all its items. |
| `excess_of` | This is its *starting point*: its cover begins at this much loss on all its items together. A policy that has one is an *excess policy*, or umbrella, and any other is *primary*. |
| `clause` | This is any name for what the policy says about other insurance, such as `"pro rata"`. It's `"none"` by default. |

Policies with the same starting point form a *layer*, and lower layers pay first. If the cover beneath runs out before a starting point, the owner bears that *gap*. A starting point *moves* to other items if the owner gains by that.

Three more fields say how policies share an item.

- **`sharing`** is `"equal_shares"` or `"by_limits"`. By limits, a policy's *weight* is its limit, or its sublimit on the item if that's lower.
- **`rulings`** are needed wherever two policies in a layer cover the same item with different clauses, even if one is `"none"`. `{"in_order": ["pro rata", "excess"]}` makes the second *wait* until the first runs out, and `{"together": ["excess", "escape"]}` makes them share. Policies with the same clause share, and so do those whose rulings go in a circle.
- **`least_contribution`** is optional. A policy that would pay something, but less than this in all, is *excused*, and the case is settled again without it. The smallest payer goes first, or the first by name in a tie, until none is left to excuse. The report lists each with what it paid just before. A policy isn't excused if the owner, a higher layer or a policy that waits would have to make up its payment, and the report doesn't say why.

[NOTES.md](NOTES.md) has the finer rules.

## Seeing the working

`tmp/main --explain examples/warehouse.json` prints [the report with its *working*](examples/warehouse-explained.txt), which is three more tables. One with no rows is left out.

1. The first gives the *reasons* for what the owner bears of each item: it's not covered, it's a primary policy's deductible, it's below the cover of an excess policy, or the cover is used up.
2. The second takes each policy's terms off its loss in turn, never going below zero. That leaves `Alone`, which it would pay as the only policy. `Paid by others` is `Alone` less what it pays.
3. The third shows, for each item and policy, which policies it waits for, by layer or by the rulings (`Ahead of it`), whether its limit or else a sublimit is `Used up`, and its `Weight`, which may be `equal`.

## Using the library

This program, in a file in src/, prints that the owner bears 250.50.

```stet
import ./cases { Case, Item, Policy }
import ./settlement { settle }

fn main() {
  roof = Item { name: "roof", loss: 1250.50 }
  home = Policy { name: "Home", insurer: "Acme", covers: Set.of(["roof"]), limit: 1000 }
  settlement = settle(Case { sharing: :by_limits, items: [roof], policies: [home] })
  Console.print("the owner bears {settlement.owner_bears}")
}
```

A settlement has all that the report shows. `settle` fails with a `cases.Mistake` if the case isn't valid. `explain` returns the working too, and `Case.from_json` reads a case.

To follow the code, start at src/settlement.stet, and go on to the modules apportion, layers, sharing and reapportion. The files whose names end in `lemmas.stet` hold only proofs.

## Limits

Outside these limits, the owner never bears a loss that another division among the insurers would have paid. Only the first gets a warning in the report. The cases named here are in test/cases/.

- **Reached sublimits that overlap in part are used by a rule of thumb,** so the owner may get much less than the policies could pay. The report ends with a "Check by hand" line for each such policy, even an excused one. It's left out when the owner bears nothing, though an umbrella may then be paying too much (no-check-by-hand.json).
- **Deductibles and gaps stay where they fall.** A primary policy's deductible isn't moved to other items to get the owner more.
- **One more policy beneath an excess policy can cost the owner,** since an excess policy doesn't pay a deductible or a gap that its starting point has room for. (NOTES.md gives two exceptions.) So a policy with a cent left and a deductible of 99 can turn a payout of 1,000 into 901.
- **A cent more of loss can cost the owner a deductible.** An umbrella pays for an item whose loss doesn't pass its primary policy's deductible, and stops once it does (loss-at-deductible.json and loss-past-deductible.json).
- **Under excess policies, the owner isn't always promised the most.** With no deductibles and one scope for them all, the owner gets at least the most that could be paid if each layer, with those above it, paid no more than the loss above its starting point. Loss over sublimits can meet a starting point and still be paid by another policy, which gives more, but not always the most.
- **Where several excess policies differ in scope or meet deductibles, the owner may get less than the most.** As each layer comes in, its starting points and those beneath it move together, and each stops when it has nowhere left to go. A move is kept if the owner gains and no lower policy's total changes, and it's never taken back for a higher layer. Say x, y and z each lose 200, and a primary policy has 50 on x and y. One policy covers y and z in excess of 50, with a sublimit of 10 on z, and another covers all three in excess of 200. The owner bears 50, and would bear 25 if nothing had moved.

These limits concern who pays, and what's shown.

- **Loss over sublimits can absorb two policies' deductibles,** so that the owner bears neither (two-deductibles-absorbed.json).
- **A policy that waits can pay** where another division would have spared it (waiting-policy-pays.json).
- **Names can decide who makes up a shortfall,** which is what the usual shares would leave unpaid. If two policies on different items could, it's the one whose item comes first by name, as far as it can. Policies' names can decide it too, so renaming either can move whole amounts between insurers. By name, capitals come first (capitals-first.json).
- **With a least contribution, an excess policy can change who is excused beneath it,** and so what the others there pay. This is rare.
- **Excusing a policy can break a circle of rulings,** while the working still shows the order at the outset (excusal-breaks-circle.json).

### Speed

A case with 20 policies and 50,000 items of 30 kinds takes about 3 seconds, or 10 to 30 if every payment is under the least contribution. With 5,000 items that all differ in cover, it takes up to 25 seconds. A sublimit on each of 5,000 items takes a second or two, and that grows with the square of their number. `--explain` adds up to 3 seconds.

A *site* is a set of items that policies link together. Separate sites are quick, so 300 with a layer each take under a second. But it takes minutes if one policy links hundreds of layers, or links hundreds of policies that can be excused to hundreds that can't.

## What is proved

The compiler proves these statements for every case (src/guarantees.stet).

`settle` and `explain` refuse a case exactly when it has a mistake. They give the same settlement for every other case, and can't panic or loop forever. That says nothing of their time or memory.

- For each item, the payments and the owner's portion add up to its loss, to the cent, and none is negative.
- No policy pays more than its limit or a sublimit, across all the items together, or pays for an item outside its scope.
- No policy pays more than the loss on its items above its starting point and deductible.
- On all the items that a policy has cover left for, the owner bears no more than its starting point and deductible.
- The totals are the sums of the items' figures, only the case's insurers are listed, and each limit left is the limit less what the policy pays.
- The policies to check by hand are just those that "Limits" describes, in the case's order.
- A policy that's listed as excused pays nothing, and keeps all of its limit. The amount listed for it is more than 0 and less than the least contribution.
- Excusing never adds to what the owner bears in all, or leaves the owner with loss that an excused policy has cover for. Both are checked each time, and the policy isn't excused if either would fail.
- Entering the items or the policies in another order changes no payment and no reason.
- Each item's reasons add up to the owner's portion, and none is for 0.00.
- A reason names a policy only on its own items, for no more than its starting point and deductible in all, and in the words for its kind, primary or excess.
- Cover is called used up only if some policy covers the item and none has any left for it. An item is called not covered only if no policy covers it.
- Each policy's steps lead from its loss to what it pays, none is negative, and its starting point, deductible and limit come off as described.

Two rules are proved of single steps, and only tested of the finished settlement.

- **A policy waits its turn.** In each round of sharing, it pays for part of a loss only if those ahead of it there have run out by the round's end. That leaves out rulings in a circle, and waiting for an excused policy.
- **An excess policy doesn't lower what a policy beneath it pays in all.** Only this much is proved: moving starting points lowers no policy's total, and changes none in a lower layer. That's checked on every move, and one that fails isn't made.

## What is only tested

Everything else is tested by examples, and most of it on small random cases too. Some of those tests compare the library with a *model*, which is a slow version that's written separately. The main model takes the same steps as the library, so it can share a mistake in them.

- **Each policy's share of each item** is compared with that model on up to three items, within 10 cents. Odd cents are tested on one item, and by examples. Where payments or starting points move for the owner's sake, the model checks only totals, and sometimes only a least total.
- **That the owner gets the most possible** is tested on up to five items with no deductibles or excess policies, and on up to three under one excess policy, leaving the deductibles alone. Under several, only lower bounds are tested.
- **That the owner gets no less for a policy's items than it would pay alone** is tested on random cases. On several items, this test and the two above leave out sublimits that overlap in part, which have examples.
- **That an excess policy leaves alone the deductibles beneath it** is tested where no lower starting point can move.
- **What should change nothing** is tested by settling twice: separate sites beside each other, a spent or unreached policy, an unreached sublimit, and the order of sublimits and rulings.
- **Which policies are excused, in what order and for what amounts** is compared with a model on one item, and on several with no deductibles or layers and at most one sublimit to a policy. Tests also check that the others pay as if those were deleted, and that odd cents don't stop an excusal.
- **The rest of the working** is only tested: which policy each reason names and for how much, the amount over sublimits and so `Alone`, and the third table. The model of reasons takes the payments, and where deductibles fell, from the library.
- **Reading JSON, choosing which mistake to report and printing the report** are tested by examples.
