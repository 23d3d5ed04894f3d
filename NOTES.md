# Notes

## Open questions
SPEC.md is a brief, so these were decided without the owner.

- **Is a reading of 0 a missed reading?** Taken as yes, since parlor software writes 0 when a meter
  fails. A cow who truly gave nothing shows as unread, and not as a loss.
- **What of a record that has no calving on or before its date?** The run is refused, since every
  record has to belong to one. `--skip-unmatched` leaves such records out, and says how many.
- **What is an age group?** Taken as first, second, and third or later lactation.
- **Who is most in need of attention?** Taken as the cows still in a dip, by their own loss on their
  last complete day. The rest follow by their own loss in the last 7 days, and then since calving.
- **Is a hospital pen a pen that dropped?** Taken as no. A cow who is moved doesn't count toward her
  new pen's level until she has milked normally there, or sick cows would excuse one another.

## Rules that must always hold
1. A missed meter reading is never treated as zero milk.
2. Every record belongs to exactly one calving.
3. Days inside a dip are left out when fitting that cow's curve.
4. A drop shared by her pen doesn't move her up the list.
5. No lost milk is counted twice, and no more is counted than she fell short by.
6. The cows most in need of attention come first, and no cow in milk is left off the list.
