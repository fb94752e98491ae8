# Notes

## Open questions about the spec

- **May two bodies share one step?** The spec says "fully covered by a body", so they may not. One body has to cover each step from end to end, though it may do so with several certificates, and different steps may have different bodies. If premises changed certifier partway, the supplier enters two steps.
- **Whose list of bodies decides a notice, if the customer has changed theirs?** The list as it stood when the order got its batch, or when it was delivered. Otherwise a customer who dropped a body would never hear of meat that they had already bought under it.
- **May a batch have days that no step accounts for?** It may not, since nobody could say who held it then. There is no step for transport, so days on the road belong to the step before or after. Nothing is known about a batch after its last step, including its time in the shop.
- **Does a suspension reach a renewal?** No. It applies to one certificate, so staff record it on each certificate that the body has suspended.

## Rules that must always hold

1. I'm never offered or given a batch unless every day of every handling step was certified by a body that I accept.
2. A certificate that ran out after a step had ended never counts against that step.
3. A suspension's notice lists exactly the orders that lost their coverage: none is missed, and nobody is alarmed for nothing.
4. A certificate counts only once staff have verified it, and only for its own premises, activities and meats.
5. The record that an order was judged on isn't rewritten afterward.
6. No caterer sees another's orders, and no supplier sees or changes another's batches.
