# Several Insurers, One Loss

Settles a loss that overlapping insurance policies cover, with their deductibles, sublimits, excess layers and clashing other-insurance clauses. It says what each insurer pays for each item, and what the owner bears. It's a library in Stet, with a small command that drives it.

## The command

    stet build
    tmp/main examples/warehouse.json

```
Item               Loss    Property       Goods  Equipment    Umbrella     Owner
building     900,000.00  799,000.00        0.00       0.00  101,000.00      0.00
stock        450,000.00        0.00  200,000.00       0.00  245,000.00  5,000.00
forklifts     80,000.00    1,000.00        0.00  50,000.00   29,000.00      0.00
sign           4,200.50        0.00        0.00       0.00        0.00  4,200.50
Total      1,434,200.50  800,000.00  200,000.00  50,000.00  375,000.00  9,200.50
```

Each policy's remaining limit and each insurer's total follow. With no file, it reads standard input. It exits with 1 for a mistake in the case, 2 for a wrong option or a file that it can't read, 3 if output was lost, and 141 if the reader of a pipe went away.

## Trifling contributions

If a case has a `least_contribution`, a policy that would pay something, but less than that for all its items together, is excused. The one that pays least goes first, or the first by name in a tie, and the case is settled again without it, until there's none left to excuse. An excused policy pays 0.00, and gets a line after the totals, with what it paid just before it was excused:

    Excused: Tenant would have paid 99.01.

**A policy still pays a small sum if the owner, a higher layer or a policy that waits for it would have to make it up.** So the only policy on a small loss is never excused. The report doesn't say why a policy wasn't. [NOTES.md](NOTES.md) has the exact conditions.

## The working

`--explain` adds three tables, before any "Check by hand" lines. A table with no rows is left out, and no payment changes.

    tmp/main --explain examples/warehouse.json

```
Item   Why the owner bears it    Amount
stock  deductible of Goods     5,000.00
sign   not covered             4,200.50

Policy             Loss  Starting point  Deductible  Over sublimits  Over limit       Alone  Paid by others        Pays
Property   1,430,000.00            0.00   10,000.00      240,000.00  380,000.00  800,000.00            0.00  800,000.00
Goods        450,000.00            0.00    5,000.00            0.00  245,000.00  200,000.00            0.00  200,000.00
Equipment     80,000.00            0.00    1,000.00            0.00   29,000.00   50,000.00            0.00   50,000.00
Umbrella   1,430,000.00    1,000,000.00        0.00            0.00        0.00  430,000.00       55,000.00  375,000.00

Item       Policy     Ahead of it          Used up        Weight        Pays
building   Property   -                    limit      800,000.00  799,000.00
building   Umbrella   Property             -        2,000,000.00  101,000.00
stock      Property   -                    limit      200,000.00        0.00
stock      Goods      Property             limit      200,000.00  200,000.00
stock      Umbrella   Property, Goods      -        2,000,000.00  245,000.00
forklifts  Property   -                    limit      800,000.00    1,000.00
forklifts  Equipment  -                    limit       50,000.00   50,000.00
forklifts  Umbrella   Property, Equipment  -        2,000,000.00   29,000.00
```

1. **Why the owner bears it** lists the unpaid parts of each item, from its first cent up. A part is `not covered` if no policy covers the item. It's the `deductible of` a primary policy, or `below the cover of` an excess one, if that policy's cover begins next above it, and the policy pays for the item or has cover left for it. The rest is `cover used up`.
2. **How each policy comes to its payment** takes its terms off the loss on its items in turn, never going below zero. That leaves `Alone`, which it would pay as the only policy. `Paid by others` is `Alone` less what it pays.
3. **Who shares each item** has a row for each policy that covers it. `Ahead of it` lists those that it waits for at the outset, by layer or by the rulings. `Used up` says whether nothing is left of its limit, or else of a sublimit on the item. `Weight` is its weight in sharing by limits, or else `equal`.

If policies were excused, the reasons are those of the last settlement, except that no loss is called `not covered` or `cover used up` while an excused policy has cover left for it. In the other two tables, an excused policy pays nothing, and keeps its `Alone`, its `Weight` and its place in `Ahead of it`.

[NOTES.md](NOTES.md) has the finer rules, such as for ties and for sublimits that overlap in part.

## A case

A case is JSON, like [examples/warehouse.json](examples/warehouse.json). Amounts have up to two decimal places.

| Field | Meaning |
|-|-|
| `sharing` | `"by_limits"` or `"equal_shares"`: how policies that pay together divide an item |
| `items` | Each has a `name` and a `loss` |
| `policies` | See below |
| `rulings` | Optional. The table for clashing clauses. `{"in_order": ["pro rata", "excess"]}` has policies with the first clause pay until they run out, and `{"together": ["excess", "escape"]}` has the two share |
| `least_contribution` | Optional, and 0 if it's left out. A policy that would pay less than this may be excused |

| A policy's field | Meaning |
|-|-|
| `name`, `insurer` | An insurer may have several policies |
| `covers` | The names of the items in its scope |
| `limit` | What remains of its limit |
| `sublimits` | Optional. Each has `covers` and a remaining `limit`, for those items together |
| `deductible` | Optional. Taken once for the whole loss |
| `excess_of` | Optional. Makes it an excess policy, whose cover begins at this much loss on its items |
| `clause` | Optional, and `"none"` if it's left out. Any name for its kind of other-insurance clause |

Policies with the same `excess_of` form a layer, and lower layers pay first. Where two policies in a layer cover the same item and have different clauses, the table needs a ruling on them, even if one is `"none"`. [NOTES.md](NOTES.md) has the finer rules.

A starting point (`excess_of`) is an amount of the loss on all of a policy's items together, and it falls on whichever of them gets the owner the most. Say a building loses 3,000,000 and stock 2,000,000, and a primary policy has 1,000,000 on both. An umbrella in excess of that has a sublimit of 100,000 on the stock. The primary policy then pays only for stock, and the umbrella pays for the whole building.

## Limits

Outside these limits, the owner never bears a loss that another division among the insurers would have paid.

**Deductibles and gaps stay where they fall.** A primary policy's deductible isn't moved to other items to get the owner more.

**Beneath an excess policy, one more policy with a deductible or a starting point can lower what the owner gets.** With two exceptions that NOTES.md gives, an excess policy doesn't pay a deductible or a gap beneath it that its starting point has room for. So a policy with a cent of its limit left and a deductible of 99 can turn a payout of 1,000 into 901.

**Where no policy has a deductible and the excess policies all cover the same items,** the owner gets at least the most that could be paid if each layer, with those above it, paid no more than the loss above its starting point. Loss over sublimits can meet a starting point and still be paid by another policy. The owner then gets more than that, but not always the most that could be had that way.

**Where several excess policies differ in scope or meet deductibles, the owner may get less than the most, and the report doesn't say so.** One simple rule applies. As each layer is brought in, its starting points and those beneath it move together, and each stops when it has nowhere left to go. A move is kept if the owner gains and no lower policy's total changes, and it's never taken back for a higher layer. Say x, y and z each lose 200, and a primary policy has 50 on x and y. One policy covers y and z in excess of 50, with a sublimit of 10 on z, and another covers all three in excess of 200. The owner bears 50, and would bear 25 if nothing had moved.

**Items' names can decide who makes up a shortfall.** If two policies on different items could, it's the one whose item comes first by name, as far as it can. So renaming an item can move whole amounts between insurers.

**With a least contribution, an excess policy can change who is excused beneath it,** in rare cases, and so what the others there pay. NOTES.md has an example. Where the same policies are excused, entering it lowers nothing that they pay.

**Sublimits that overlap in part need a check by hand.** A sublimit is *reached* only if it's less than the loss on its items. If two reached sublimits of a policy overlap in part, they're used by a rule of thumb, and the owner may get much less than the policies could pay. So if the owner bears anything, the report ends with a line for each such policy, and the library lists them in `check_by_hand`:

    Check by hand: Blanket has sublimits that overlap in part, so the owner may be due more.

## The library

In a file in src/:

```stet
import ./cases { Case, Item, Policy }
import ./settlement { settle }

fn main() {
  roof = Item { name: "roof", loss: 1250.50 }
  home = Policy { name: "Home", insurer: "Acme", covers: Set.of(["roof"]), limit: 1000 }
  settlement = settle(Case { sharing: :by_limits, items: [roof], policies: [home] })
  Console.print("the owner bears {settlement.owner_bears}")  // 250.50
}
```

`settle` fails with a `cases.Mistake` if the case isn't valid, and `Case.from_json` reads one. A settlement's `excused` has each excused policy's `name` and what it `would_have_paid`. `explain`, in the same module, takes a case too, and returns a `Working` (src/working.stet). That has the `settlement`, each item's `unpaid` parts and `shares`, and each policy's steps to its payment.

To follow the code, start at src/settlement.stet, and go on to apportion, excusing, views, sites, layers, columns, starting_points, sharing, clauses and reapportion. The working is in working, reasons and gaps. `stet doc FILE --code` prints one without its proofs. src/lemmas.stet and the files named `*_lemmas.stet` hold only proofs.

## What's proved, and what's tested

### Proved

`settle` refuses a case exactly when it has a mistake (`Case.is_valid` in src/cases.stet). It settles every other case, and can't panic or loop forever. That says nothing of how much time or memory it takes.

These hold of every settlement, and of excused policies as of the others (src/guarantees.stet):
- For each item, the payments and the owner's portion add up to its loss, to the cent, and none is negative.
- No policy pays more than its limit, or more than a sublimit, across all the items together.
- No policy pays for an item outside its scope.
- A policy pays no more than the amount by which the loss on its items exceeds its `excess_of` plus its deductible. So an excess policy pays nothing until the loss reaches the point where its cover begins.
- On all the items that a policy still has cover left for, the owner bears no more than that policy's `excess_of` plus its deductible. So if it has neither, each of its items is paid in full, or else its limit or a sublimit on that item is used up. That the owner gets the most that could be paid is only tested.
- The totals for each policy, each insurer and the owner are the sums of the items' figures, and only the case's insurers are listed.
- Each `limit_left` is the limit that was entered, less what the policy pays.
- `check_by_hand` lists just the policies that have two reached sublimits which overlap in part, in the case's order, and is empty if the owner bears nothing.
- Each policy that's listed as excused pays nothing, and keeps all of its limit. The amount that's listed for it is more than 0 and less than the least contribution, so a case that has none lists nobody. That the right policies are excused, and listed with the right amounts, is only tested.
- Excusing never adds to what the owner bears in all, or leaves the owner with loss that an excused policy has cover for. Both are checked each time, and a policy isn't excused if either would fail.
- Entering the items or the policies in another order changes no payment.

`explain` refuses the same cases, can't panic or loop forever either, and gives the same settlement. These hold of its working:
- Each item's reasons add up to the owner's portion, to the cent, and none is for 0.00.
- A policy is named only on items that it covers, and for no more than its `excess_of` plus its deductible, across all the items together. It's named for a deductible only if it's a primary policy, and for loss below its cover only if it's an excess one.
- Cover is called used up only where some policy covers the item and none has any left for it. An item is called not covered only if no policy covers it.
- Entering the items or the policies in another order changes none of an item's reasons, their amounts or their order.
- Each policy's steps lead from the loss on its items to what it pays, none is negative, and its starting point, deductible and limit come off as described above. The amount over its sublimits is only tested. So it isn't proved that `Alone` is what it would pay as the only policy.

Two more rules are proved only of single steps, and not of the finished settlement:
- **A policy waits its turn.** In each round of sharing (`share` in src/sharing.stet), it pays for a part of a loss only if those ahead of it that cover that part have run out by the round's end. A policy is ahead if it's in a lower layer, or if a ruling that's in no circle puts its clause first. It's only tested that the order holds from one round to the next, that it holds where the rulings have a circle, and that nobody pays in place of an excused policy that it waits for, but for odd cents.
- **An excess policy doesn't lower what a policy beneath it pays in all.** The only part that's proved is that moving starting points lowers no policy's total, and changes none in a lower layer (src/starting_points.stet). That's checked on every move, and one that fails isn't made. The rule as a whole is only tested.

### Only tested

The proportions in which policies share an item aren't proved. These are tested by examples and on random cases (src/settlement.tests), the first two against models that call none of the library's code. The model of several items takes the same steps as the library, so it can share a mistake in them:
- **Each policy's share of each item,** on up to three items, with any deductibles, layers and clauses. That includes which items a deductible or a starting point falls on, and waiting by way of a third policy. The model doesn't round, so it's met within 10 cents, on amounts in the tens of thousands. Odd cents are tested on one item with equal terms, and by examples.
- **That the owner gets the most that any division among the insurers could give,** on up to five items with no deductibles or excess layers. Under excess policies with one scope and no deductibles, the owner gets at least the amount given under "Limits". Under one excess policy, on up to three items, the owner gets the most that leaves the deductibles alone. On other cases of that size, and on the warehouse fire, the owner gets at least the most that can be paid with no starting point moved, up to the first layer in which one moves.
- That the owner gets no less than if no starting point moved, in towers of three policies on two items.
- **That the owner gets no less for a policy's items than it would pay alone.**
- That, with no deductibles or excess layers, policies that have the same clause and still have cover for an item have shared it in proportion.
- That, on one item with no deductibles or excess layers, each cent is shared by the policies whose turn it is, under any rulings.
- That the finished settlement keeps to the order of layers and clauses.
- **That each policy beneath an excess policy pays the same in all as if that one hadn't been entered,** and that entering a spent policy, or an excess one that the loss doesn't reach, changes no other's total.
- That an excess policy pays no deductible beneath it that its starting point has room for, where no lower starting point can move.
- That sites which no policy links are each settled as they would be alone, and excuse the same policies.
- That the order of sublimits and of rulings changes no payment, and nor does a sublimit that isn't reached, but for its weight.

The model takes one layer at a time, given what was paid beneath it. Where strict shares or a starting point give way to the owner, it checks the owner's total and that no policy pays less than its strict shares, and only examples check which payments move. If an excess policy then has a shortfall to make up too, the model gives only a least total. On several items, the models and the comparison with one policy alone leave out reached sublimits that overlap in part, which have examples.

These parts of excusing are only tested, by examples and on random cases (src/excusing.tests and src/settlement.tests):
- **Which policies are excused, in what order, and that the amount is what each paid just before.** The model covers one item on any terms, and several with no deductibles or layers and at most one sublimit to a policy.
- That odd cents which move between a waiting policy's items don't stop an excusal, where that policy pays another's deductible.
- That the others pay just what they would if the excused policies were deleted from the case.
- That the order of layers and clauses still holds, and that the owner still gets the most, and no less than a policy would pay alone, as above. That entering an excess policy or a spent one changes no total, as above, is tested wherever the same policies are excused.

These parts of the working are only tested, by examples and on random cases (src/reasons.tests and src/working.tests):
- Which policy each unpaid part is put down to, for how much, and that the lowest comes first. The model goes cent by cent, but takes the payments, and where deductibles and starting points fell, from the library.
- That like items divide each reason in proportion.
- That the reasons are otherwise the last settlement's, where policies were excused.
- That `Alone` is what the policy is settled for as the only one, or what it pays if that's more.
- The table of who shares each item.
- That the order of entry changes nothing in the other two tables or in who is excused, and that the order of sublimits and rulings changes nothing in any.

Reading a case from JSON, which mistake is reported, and printing the report are also only tested.

### Speed

A case with 20 policies and 50,000 items of 30 kinds takes about 3 seconds. Time grows with the number of items whose cover differs: 5,000 of those took from under a second to about 25 seconds, with three sublimits to a policy.

A sublimit on each item costs more, and time then grows with the square of their number. One policy with 5,000 of them takes a second or two, even if its payments have to move so that others can make up the loss.

Each layer is settled only on the items that its policies, and those beneath them, link together. So 300 separate sites, each with a primary policy and an excess one of its own, take a tenth of a second. If one primary policy links them all, each of the 300 layers works through the whole case, and that still takes minutes.

`--explain` adds about a second to each of these, and at most 3 in the runs that were timed.

With a least contribution, a policy's site is settled once more each time the policy is tried, and one that can't be excused is tried again after each one in its site that is. A site is the items that policies link together. With every payment trifling, the case of 50,000 items took 10 to 30 seconds. At worst, 20 policies take over 100 settlements. A block of 300 flats with a policy each, and half of them under a master policy, takes under a second. If one policy links hundreds that can't be excused to hundreds that can, that still takes minutes.
