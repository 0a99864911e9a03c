# Notes

## Open questions
SPEC.md is a brief, so these were decided without the owner. Each one changes who pays what.

1. **Is a deductible taken once, or from each item?** Once for the whole loss. Loss over the policy's sublimits absorbs it first, and the rest is spread over the policy's items in proportion.
2. **Whose deductible applies where policies overlap?** The lowest. The policy with the lower one pays alone up to the higher one, and they share from there.
3. **Where does an excess policy's cover begin?** At an amount of the total loss on its items, counted from the first cent. It doesn't drop down: if the cover beneath runs out sooner, the owner bears the gap.
4. **Which limits count in sharing by limits?** Each policy's remaining limit as entered, or its sublimit on the item if that's lower.
5. **What if strict shares leave the owner short while an insurer has cover to spare?** The owner comes first, and the shares give way.
6. **What if the table has no ruling on two clauses that meet?** The case is refused, since a guess would move money between insurers.

## Rules that must always hold
1. For each item, the insurers' payments and the owner's portion add up to its loss, to the cent, and none is negative.
2. No policy pays more than its remaining limit, or more than a sublimit, across all the items together.
3. No policy pays for an item that it doesn't cover.
4. An excess policy pays nothing until the loss reaches the point where its cover begins, and then only for loss above that point. The same goes for a deductible.
5. A policy that may wait, as an excess policy or by its clause, pays only when the cover ahead of it has run out.
6. The owner isn't left with a loss because of how the insurers divided it.
7. The order in which items and policies are entered changes nobody's payment.
