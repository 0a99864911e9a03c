# Notes

README.md explains the terms that are used here. There's no open question about the spec.

## Rules that must always hold
1. For each item, the insurers' payments and the owner's portion add up to its loss, to the cent, and none is negative.
2. No policy pays more than its remaining limit, or more than a sublimit, across all the items together.
3. No policy pays for an item that it doesn't cover.
4. No policy pays more than the loss on its items above its starting point and deductible. So an excess policy pays nothing until the loss reaches the point where its cover begins.
5. A policy that may wait, as an excess policy or by its clause, pays for a loss only when the cover ahead of it for that loss has run out, but for the odd cents in rule 12.
6. The owner never bears a loss that another division among the insurers would have paid, and gets no less for a policy's items than that policy would pay alone. Where no policy has a deductible and the excess policies all cover the same items, that means at least the most that could be paid if each layer, with those above it, paid no more than the loss above its starting point. Deductibles and gaps stay where they fall. There are two exceptions:
   - Where two reached sublimits of a policy overlap in part, the owner may get less, and the report says to check by hand.
   - Where several excess policies differ in scope or meet deductibles, their starting points move by one simple rule, which may stop short of the most. README.md gives it.
7. The order in which items and policies are entered changes no payment, and no reason or amount in the working.
8. Entering an excess policy never lowers what a policy beneath it pays in all, but for odd cents. It may move that policy's payments between items. There's one exception: with a least contribution, it may change who is excused beneath it, since the owner comes first. The rule holds wherever the same policies are excused. There too, entering an idle policy changes no other's total, but for odd cents. A policy is idle if its limit is 0, or if it's an excess policy and the loss doesn't reach its cover.
9. Each item's reasons add up to the owner's portion, to the cent, and asking for the working changes no payment.
10. Every reason is true. No policy is named for more than its starting point and deductible, across all the items together. Cover is called used up only where no policy has any left for the item, not even an excused one.
11. A policy is excused only if it would have paid something, and less than the least contribution, so a case that has none excuses nobody and is settled just once. An excused policy pays nothing, and keeps all of its limit.
12. Nobody is excused at the cost of the owner, a higher layer or a policy that waits. But an excusal never turns on odd cents moving between a waiting policy's items, if its total is the same.
13. An excess policy pays no deductible beneath it that its starting point has room for. There are two exceptions, given under "Excess policies": items that get less than it would pay alone, and a lower starting point that has moved. A deductible doesn't count on an item that its policy pays nothing for.

## Other rules
### Sharing
- If strict shares leave the owner short while an insurer has cover to spare, the owner comes first, and the shares give way.
- A ruling only sets the order. So even with an escape clause, a policy pays when those ahead of it have run out.
- If one policy's running out breaks a circle of rulings, or lets in a policy that waited, those that shared with it first pay the same fraction of their shares. What's left goes by the rulings among the rest.
- A policy waits for one that's ahead of it by way of a third, as long as all three have cover left for the item.
- Loss that fewer policies cover is paid first, so a wide policy may spend its whole limit on an item that only it covers.
- A policy that can't pay all of its shares scales them down in proportion, and the other policies share the rest. If it's a sublimit that runs out, that goes only for the items under it.
- Items that have the same policies, weights and reached sublimits are paid in proportion to their losses. Each layer is settled as if no higher policy and no idle one had been entered, so those don't set items apart there.
- A sublimit that isn't reached changes no payment, but for its weight in sharing by limits. That goes for a schedule too, which gives each item a sublimit of its own.
- If a policy's reached sublimits overlap in part, items under fewer of them are paid first.
- Odd cents go to the shares that rounding cut the most. Ties go by name, as does the choice between two equally short ways to make up the owner's shortfall.

### Deductibles
- Loss over a policy's sublimits absorbs its deductible first, and the rest is spread over its items in proportion. A primary policy's deductible stays there, even if its payments move.
- Where policies overlap, the lowest deductible that fell on an item applies. The policy with the lower one pays alone up to the higher one, even if its clause says to wait, and they share from there.

### Excess policies
- Each policy meets its own starting point. So two in excess of 100 can pay the whole of a loss of 200, if each has a sublimit that shuts out the half that the other pays.
- A starting point, with the policy's own deductible on top, is met first by the lowest deductible or gap on each item, then by the loss up to its highest gap, then by what was paid beneath it (beginning with what's under another payer's deductible), then by loss over its sublimits, and last by the rest of the loss in proportion.
- It then moves to other items if the owner gains by that, and no further than it takes. Payments and starting points beneath it may move too. It doesn't move onto loss that its own layer or a higher one pays, and policies in a layer still share.
- If an excess policy's items get less than it would pay alone, counting its own layer and those beneath, it pays the difference out of the deductibles and gaps beneath it, in proportion. Loss over its sublimits then meets that much more of its starting point. That's worked out both with its starting point moved and without, and the owner gets whichever is more.
- If moving a lower starting point leaves the owner with less than if none had moved, a higher layer pays the difference out of the gaps beneath it, as far as the starting points still fit.

### Excusing
- A policy isn't excused if the owner would bear more in all, or would bear loss that it or a policy excused before it has cover for. The owner's portion may move between items.
- A policy isn't excused if its layer and those beneath would pay less in all.
- A policy isn't excused if those that wait for it, or for one excused before it, would pay more for that one's items than they paid beneath its deductible or starting point, just before it was excused. Who waits is as in `Ahead of it`, without the policies that had been excused by then.
- Under rule 12, odd cents are up to a cent on each of the excused policy's items, for each policy that has cover for it. A larger sum that moves onto its items does stop the excusal, even if the waiting policy's total is the same.
- A policy that can't be excused is passed over for the next smallest, and is tried again after each one that's excused.

### The working
- An item's loss is taken from its first cent up, with deductibles and starting points where they finally fell, and payments as low as they can lie. Each unpaid part is put down to the policy whose cover begins next above it, of those that pay for the item or have cover left for it. Ties go to the lower layer, then the lower deductible, then by name.
- Cover that the loss doesn't reach begins at the top of each item, so all such policies tie.
- Items that are paid in proportion divide each reason in proportion, but for odd cents, even where a policy's last cents reach only some of them. Say x and y each lose 100, and a policy on both has a cent left and a deductible of 50. It pays its cent for x, and 25 of each item is called its deductible.
- If policies were excused, the reasons are those of the last settlement. But what that calls `cover used up` or `not covered` is put down to an excused policy, if one has cover left for the item. Ties go as above. If it covers the item with a sublimit of 0, `not covered` becomes `cover used up`.
- An excused policy keeps its `Alone`, its `Weight` and its place in `Ahead of it`.
- Where a policy's reached sublimits overlap in part, they allow what the rule of thumb would have it pay as the only policy, with its starting point and deductible but no limit. If it pays more than that, they allow what it pays. Its `Paid by others` may then include loss that the owner bears. Once it's excused, they allow just what it would pay as the only policy.
- `Ahead of it` is the order at the outset, whatever the deductibles, and circles of rulings cancel. A policy entered with a limit of 0, or a sublimit of 0 on the item, waits for none, and none waits for it or by way of it.
- A sublimit is used up if nothing is left of it, even if it was just enough for the loss.
- In sharing by limits, a weight is shown even where the policy has nobody to share with.

### Mistakes
- A case is refused if it has an unknown field, a repeated item or policy name, a name in a scope that isn't an item's, a sublimit outside its policy's scope, rulings that disagree, no ruling on two clauses that meet, or losses of more than 92,233,720,368,547,758.07 in all.
