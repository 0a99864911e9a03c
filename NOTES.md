# Notes

## Open questions
SPEC.md is a brief, so these were decided without the owner. Each one changes who pays what.

1. **Is a deductible taken once, or from each item?** Once for the whole loss. Loss over the policy's sublimits absorbs it first, and the rest is spread over the policy's items in proportion.
2. **Whose deductible applies where policies overlap?** On each item, the lowest that fell on it. The policy with the lower one pays alone up to the higher one, even if its clause says to wait, and they share from there.
3. **Where does an excess policy's cover begin?** At an amount of the total loss on its items, counted from the first cent. It doesn't drop down: if the cover beneath runs out sooner, the owner bears the gap. Each policy meets its own starting point, so two in excess of 100 can pay the whole of a loss of 200, if each has a sublimit that shuts out the half that the other pays. The alternative is one starting point for the layer, which the owner would then bear.
4. **Which limits count in sharing by limits?** Each policy's remaining limit as entered, or its sublimit on the item if that's lower.
5. **What if strict shares leave the owner short while an insurer has cover to spare?** The owner comes first, and the shares give way.
6. **What if the table has no ruling on two clauses that meet?** The case is refused, since a guess would move money between insurers.
7. **Does an escape clause let a policy off altogether?** No. A ruling only sets the order, so the policy still pays when those ahead of it have run out.
8. **Does an excess policy pay a deductible or a gap beneath it?** Those meet its starting point first, so as a rule it doesn't. But it pays as much of them as it takes for its items to get what it would pay alone. Say a building loses 49,000 and stock 58,000, and a policy in excess of 50,000 covers both, with a sublimit of 5,000 on the stock. Alone it pays 54,000. If a primary policy pays 39,000 for the building after a deductible of 10,000, the excess policy pays that 10,000 too, or the owner would get only 44,000 for having more insurance. It goes no further than that, so a new policy with a deductible or a starting point can still lower what several others would have paid between them. That can cost the owner its whole deductible, even if it has only a cent of its limit left: 1,000 becomes 901. The alternative is that an excess policy pays any loss left unpaid above its own starting point, deductibles included.
9. **How should sublimits that overlap in part be used, such as one on a site and one on all stock?** By a rule of thumb, under "Other rules". It keeps every limit, but **it can leave the owner well short, and the report doesn't say so.** Say x, y and z each lose 100, and a policy has sublimits of 100 on x and y, and on y and z. Alone it pays 200. Add a policy with a limit of 1 on x and z, and the two together pay only 101. Give it a deductible of 100 instead, and it pays 166.67 where 200 was possible. One alternative is to find the most that can be paid by linear programming, which needs a new rule for how insurers share it. Another is to refuse such cases, or to flag them for the adjuster.
10. **Who makes up the owner's shortfall, if two policies on different items could?** The one whose item comes first by name, as far as it can. So renaming an item can move whole amounts between insurers, and not just odd cents. The alternative is that they share it.
11. **Do policies in a circle of rulings go on sharing after one of them runs out?** No. They share until then, and the rulings among the rest apply to what's left. The alternative is that the circle stays canceled for the whole loss.
12. **Should a schedule's sublimits that aren't reached still set its items apart?** A schedule is a policy that gives each of its items a sublimit of its own, and has at least one that's reached. The ticket asks both that such sublimits change no payment, and that the schedule in test/large.py keep its payments, and it can't have both. Taking them out of that schedule moves up to 38,141.41 on each of 31 of its 2,000 items, though no policy's total changes. The schedule's payments were kept: its items are settled one by one, so their names decide which of them a payment moves from or to. The alternative is to settle like items in proportion there too, by dropping `scheduled` from `Kind` in src/apportion.stet.

## Rules that must always hold
1. For each item, the insurers' payments and the owner's portion add up to its loss, to the cent, and none is negative.
2. No policy pays more than its remaining limit, or more than a sublimit, across all the items together.
3. No policy pays for an item that it doesn't cover.
4. An excess policy pays nothing until the loss reaches the point where its cover begins, and then only for loss above that point. The same goes for a deductible.
5. A policy that may wait, as an excess policy or by its clause, pays for a loss only when the cover ahead of it for that loss has run out.
6. The owner isn't left with a loss because of how the insurers divided it, and gets no less for a policy's items than that policy would pay alone. The one exception is under "Other rules", for sublimits that overlap in part.
7. The order in which items and policies are entered changes nobody's payment.

## Other rules
- Policies with the same clause share. Rulings that go in a circle cancel out, and those policies share too.
- If one policy's running out breaks a circle, or lets in a policy that waited, those that shared with it first pay the same fraction of their shares. Only what's left goes by the new order.
- A policy waits for one that's ahead of it by way of a third, as long as all three have cover left for the item.
- Loss that fewer policies cover is paid first, so a wide policy may spend its whole limit on an item that only it covers.
- A policy that can't pay all of its shares scales them down in proportion, and the other policies share the rest. If it's a sublimit that runs out, that goes only for the items under it.
- Items that have the same policies, weights and reached sublimits are paid in proportion to their losses, except on a schedule (question 12).
- A sublimit is *reached* only if it's less than the loss on its items. One that isn't reached changes no payment, but for its weight in sharing by limits.
- Odd cents go to the shares that rounding cut the most. Ties go by name, as does the choice between two equally short ways to make up the owner's shortfall.
- An excess policy's starting point, with its own deductible on top, is met first by the deductibles and gaps beneath it, then by what was paid beneath it, then by loss over its sublimits, and last by the rest of the loss in proportion. If its items then get less than it would pay alone, counting its own layer and those beneath, it pays the difference out of those deductibles and gaps in proportion, and loss over its sublimits meets that much more of the starting point.
- Bringing in an excess policy may move a lower policy's payments between items, but never lowers its total.
- A policy's sublimits may be nested, separate or overlapping in part. If they overlap in part, items under fewer of them are paid first, and the owner may bear more than the least possible, or than with one of the policies alone.
- A case is refused if it has an unknown field, a repeated item or policy name, a name in a scope that isn't an item's, a sublimit outside its policy's scope, rulings that disagree, or losses of more than 92,233,720,368,547,758.07 in all.
