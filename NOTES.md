# Notes

## Open questions
- **Should coming down by a quarter from a long rise be a sharp fall?** Say that she has 20 days at one
  level, 30 far above it, and then the first level again. Once the rise is under half of her days it
  should make no loss, but by rule 7 her dip can't go just because it has lasted. Rule 7 is kept,
  since that's also how a poor start and a lasting illness look.

## Rules that must always hold
1. A missed meter reading is never treated as zero milk, before or after a change in milkings.
2. Every record belongs to exactly one calving.
3. Days inside a dip are left out when fitting that cow's curve.
4. A drop shared by her pen is never counted as her own, so it doesn't move her up the list, except
   past a pen mate whose own loss it shrank. That holds however long it lasts, while most of the
   pen's cows had 5 complete days before it began.
5. No lost milk is counted twice, and no more is counted than she fell short by.
6. The cows most in need of attention come first, and no cow in milk is left off the list.
7. After a sharp fall, a dip never ends or disappears just because it has lasted long.
8. A drop shared by her pen, however long, is never her sharp fall.
9. Cows in a named hospital never excuse one another.
10. Once the hospitals are named, moving into any other pen never makes its drop her own, however
    slowly it came.
11. Her own decline is never fitted to a day in a dip, or to a missed reading.
12. After a sharp fall, her own decline never ends a dip just because that has lasted long.
13. A pen's drop that can't be her dip is never her own decline either.
14. One bad day isn't a dip: `--alert` changes no curve, no dip, and no loss for the week or since
    calving.
15. Without `--alert`, no cow is down today, and neither the list nor the sheet shows anything of it.
16. Holding up better than her pen never gives a cow a dip.
17. A record that's left out changes no cow's answer.

## Other rules
- A reading of 0 is a missed reading, so a cow who truly gave nothing shows as unread.
- A record with no calving on or before its date refuses the run. `--skip-unmatched` leaves such
  records out, and says how many. The run is otherwise the one that the files give without those rows,
  even if that's a refusal for having no records or no such pen. A row that can't be read is refused.
- The age groups are first, second, and third or later lactation.
- The cows still in a dip come first, by their own loss on their last complete day. Those who are
  down today are among them, by how much they were short. The rest, and any ties, go by their own
  loss in the last 7 days, and then since calving.
- With `--alert N`, from 10 to 50, a cow is down today if she has a curve, isn't in a dip, and on the
  report's day was short by N% of her curve or more. That replaces any other status.
- What she should have given is her curve less her pen's fall that day, by rule 4. The N% is still of
  her whole curve. By rule 1, a cow with a missed reading on that day isn't down today.
- No earlier day counts for the alert, even if the report's day is only part milked. The run warns
  instead.
- A cow who is down today isn't counted as in a dip, and that day isn't shaded as one.
- Without `--own-decline`, a cow has no shape of her own, so one who dries off much faster than her
  peers shows as a long dip.
- With it, each lactation has one steady percentage on top of its group's shape, from -8.0 to 8.0 in
  30 days. It's fitted to the same days as her scale, and needs 30, the first and last 45 days apart.
- Her own decline applies only from the first of those days to the last. A step isn't a decline.
- One wild reading, a few days far from any others, and under 8 days between steps don't set its rate.
  Nor do days after 730, where every curve is level, and they don't count toward the 30.
- Her days in a pen's drop, or on one side of a step of 2.5% in its level, are only compared with one
  another for her decline. With the option, the groups' shapes are fitted in the same way.
- With the option, a sharp fall is measured from the decline of her days before it. She's well again
  when she rises to that decline, but not when it comes down to her, nor on one wild reading, nor
  while milk a quarter under where she fell from would pass.
- So a fast decliner who really does recover, 75 days or more after a sharp fall, stays in her dip.
- A cow is fading if her own decline prints as 6.0 or more. That only replaces "no dip now".
- While hospitals are guessed, a pen is taken for one if, on three days in four, a third of its cows
  were moved there, haven't yet milked normally, and are 15% down. It then has no level at all.
- A row that repeats another counts once. Two rows that differ about one milking or calving are refused.
- Two columns with one name, in either case, are refused if that column is used.
- A reading over 500, or a milking over 24, is refused as an error.
- A calving after the report's day is ignored. The day of a calving is day 0 of the new lactation.
- A row beyond the milkings that were due is still added to her day, which then needs all before it.
- On a day that she changes pens, she needs the busier pen's milkings, and counts in the later pen.
- A cow is in milk if her latest calving has a record, even a missed one, in the last 14 days.
  Earlier lactations and other cows help to fit the shapes and pen levels, but aren't shown.
- A lactation needs 5 complete days to get a curve. Until then her losses are blank, and not zero.
- An age group needs 5 lactations that span 60 days, and a fit that rises and then falls, to get its
  own shape. Otherwise it takes the whole herd's, or else a textbook one, and the sheet says which.
- Only the first 365 days of a lactation shape a curve, and a curve is level after day 730.
- A pen's drop from its usual level is added back before curves are fitted, so it doesn't lower them.
- So is a drop of 3 days or more in which most of its cows are 5% under their own median day before it.
  It lasts until most of those recover, or until they're under a third of the pen.
- A drop is only added back as far as she shared it, if she beat her pen by 6% or more on a quarter of
  its days. That goes by her 14 well days on each side of it, or her first 5 after it if she has none
  before.
- A long drop is shown as the pen's loss, unless every curve has sunk to it, with the limits that
  README.md gives.
- Once the hospitals are named, a moved cow is allowed what her pen has slid beside her last pen that
  needed no allowance, since those two first both had cows. It's no more than she fell by in her best
  14 days there, nor than the cows who made that move about then fell by, if there were 3 or more.
- That has to be 3% past the pen's level, and more than its cows' own declines could give by chance.
  It's then her pen loss, though her pen mates may show none, and it's no part of her curve or decline.
- A pen needs 4 cows with a complete day to have a level. In a smaller one, each loss is her own,
  and if all of its cows drop together, each can have a sharp fall.
- For a short drop, rule 4 is exact under the same curves, and from where her pen stood at or under
  them. The part of a drop that only takes a pen down to its curves isn't allowed for, by rule 5.
- The 8% line is the same for every cow, however much her days vary. But if 30 or more of them vary by
  over 10%, her curve is put a little under her median well day, 3% at 15%, to make up for chance dips.
- While hospitals are guessed, a moved cow counts toward her new pen after 3 normal days in a row, or
  at once if more than half of her old pen (and at least 4 cows) moved there with her. While that pen
  is in a drop, a day is normal if she keeps up with it.
- A missed day adds no loss, and doesn't end a dip unless the next reading is over 7 days later.
- A missed day doesn't break the 3 days of a sharp fall either, within the same 7 days.
- A rise in her pen never helps to make a sharp fall: her own milk has to be a quarter down. It's
  also allowed her pen's deepest fall since her last well day, even if the pen has recovered.
- So a fall that comes just as her pen recovers is sharp only if her own milk drops by a quarter.
- A rise that covers under half of her days is a spell of high readings, which is taken off before her
  curve is fitted. It has to be over 7%, clear of her days' noise, and above any level that she kept
  before.
- It also needs 3 days before it, and half as many normal days as it has high ones. A gradual rise in
  her first 4 weeks of records is the end of a poor start.
- A pen has spells in the same way, from 4%, and they're taken off the cows who shared them. A steady
  trend in all of the pens is put down to the shapes, so a sudden rise after one is a spell. But if
  that leaves milk falling 0.15% a day faster than the textbook shape, the rise is a recovery.
- When cows with under a week of records become half of a pen, its spells are looked for afresh.
- Coming down by a quarter from a rise that was most of her days until then is a sharp fall, and that
  rise stays her usual level. It's only a spell if she fell to 15% under where it began, or came back.
- After a sharp fall, a stretch between dips counts as well days only once it has beaten the 8% line
  by a fifth of a day's milk, which is 3 days on her curve. Low days never count if they're most of it.
- Between two such well days that are up to 28 days apart, every day that makes no dip counts too.
- After a sharp fall, her pen is measured from where it stood on her well days, if that was 5% or
  more higher. So she may show a long pen drop when her pen mates no longer do.
- A cow who goes unread in a dip keeps her place for 14 days. Any other shows as unread after 3.
- Ties on the list go by the cow's name, compared as text.
- The heading and the two panels are always for the whole herd, and a cow keeps her rank in it.
- Warnings go to standard error and on the sheet: for skipped records, a pen that's mostly unread,
  milk after what looks like a dry period, a report day long after most cows' last record, pens that
  have gone unread, and pens that `--alert` couldn't check. The last two name them in order of name,
  and change nothing on the list. A pen can be in both.
- For the warning on unread pens, a pen's cows are those whose last record since their latest calving
  is in it, and is less than 14 days older than the pen's last record. A day that she moves counts in
  the later pen.
- A pen in `--pen`, `--hospital` or `--milkings` has to be in the records, up to the report's day.
  That goes for a setting that hasn't begun, too.
- `--out` can't be an input, and `sample` never replaces a file.
