# Notes

## Open questions
SPEC.md is a brief, so these were decided without the owner.

- **Is a reading of 0 a missed reading?** Taken as yes, since parlor software writes 0 when a meter
  fails. A cow who truly gave nothing shows as unread, and not as a loss.
- **What of a record that has no calving on or before its date?** The run is refused, since every
  record has to belong to one. `--skip-unmatched` leaves such records out, and says how many.
- **What is an age group?** Taken as first, second, and third or later lactation.
- **Who is most in need of attention?** Taken as the cows still in a dip, by their own loss on their
  last complete day. The rest follow by their own loss in the last 7 days, and then since calving.
- **Is a hospital pen a pen that dropped?** Taken as no. A cow who is moved doesn't count toward her
  new pen's level until she has milked normally there, or sick cows would excuse one another.
- **May a cow have a shape of her own?** Taken as no, since SPEC.md only scales her group's. So a cow
  who dries off much faster than her peers shows as one long, shallow dip.
- **Must a pen drop leave the order exactly as it was?** Taken as: it mustn't add to her own loss. It
  can shrink a sick pen mate's own loss a little, and a cow close behind may then pass that one.

## Rules that must always hold
1. A missed meter reading is never treated as zero milk.
2. Every record belongs to exactly one calving.
3. Days inside a dip are left out when fitting that cow's curve.
4. A drop shared by her pen doesn't move her up the list.
5. No lost milk is counted twice, and no more is counted than she fell short by.
6. The cows most in need of attention come first, and no cow in milk is left off the list.

## Other rules
- A row that repeats another counts once. Two rows that differ about one milking or calving are refused.
- A reading over 500, or a milking over 24, is refused as an error.
- A calving after the report's day is ignored. The day of a calving is day 0 of the new lactation.
- On a day that she changes pens, she needs the busier pen's milkings, and counts in the later pen.
- A cow is in milk if her latest calving has a record, even a missed one, in the last 14 days.
  Earlier lactations and other cows help to fit the shapes and pen levels, but aren't shown.
- A lactation needs 5 complete days to get a curve. Until then her losses are blank, and not zero.
- An age group needs 5 lactations that span 60 days, and a fit that rises and then falls, to get its
  own shape. Otherwise it takes the whole herd's, or else a textbook one, and the sheet says which.
- Only the first 365 days of a lactation shape a curve, and a curve is level after day 730.
- A pen's drop from its usual level is added back before curves are fitted, so it doesn't lower them.
- A pen needs 4 cows with a complete day to have a level. In a smaller one, each loss is her own.
- A moved cow counts toward her new pen after 3 normal days in a row, or at once if more than half
  of her old pen (and at least 4 cows) moved there with her.
- A missed day adds no loss, and doesn't end a dip unless the next reading is over 7 days later.
- A cow who goes unread in a dip keeps her place for 14 days. Any other shows as unread after 3.
- Ties on the list go by the cow's name, compared as text.
- The heading and the two panels are always for the whole herd, and a cow keeps her rank in it.
- Warnings go to standard error and on the sheet: for skipped records, a pen that's mostly unread,
  milk after what looks like a dry period, and a report day long after most cows' last record.
- `--out` can't be an input, and `sample` never replaces a file.
