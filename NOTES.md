# Notes

## Open questions about the spec
SPEC.md is a brief, so each of these was decided here. The owner may want another answer.

- **How does the service know that a farmer turned water away?** The rider says so, in the reading.
  Any other shortfall is the district's, even for hours that nobody read.
- **Is declining an offer the same as turning water away?** No: the water stays owed, with no
  expiry. Turning away a makeup run at the gate does forfeit it.
- **May ordinary orders overbook a canal?** No. An order that doesn't fit is refused, and it doesn't
  push out a makeup run that was offered first.
- **What is billed?** Water that was measured, at two prices that the manager gives when closing the
  month: one for ordered water, makeups included, and one for unordered. Water turned away is free.
- **Can a closed month be corrected?** No. A reading that ends in one is refused.
- **Which units and time zone?** Litres, litres a second, and months in UTC.

## Rules that must always hold
1. Each measured litre is credited to one order or marked as unordered.
2. Water that a farmer turned away never earns a makeup.
3. A makeup run never puts any canal section above its gate over capacity.
4. Water that the district failed to deliver stays owed until it's delivered or turned away, and no
   order is credited with more than it asked for.
5. Nobody is billed twice for the same water, and a bill never changes.
6. A farmer can't see or change another farmer's water or bills, and can't write a reading.
