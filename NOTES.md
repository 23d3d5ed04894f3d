# Notes

## Rules that must always hold
1. A missed meter reading is never treated as zero milk, before or after a change in milkings.
2. Every record belongs to exactly one calving. One that's left out changes no cow's answer.
3. Neither a cow's curve nor her own decline is fitted to a day in a dip, or to a missed reading.
4. A drop shared by her pen is never her own. However long it lasts, it's never her sharp fall. While
   most of the pen's cows had 5 complete days before it began, it's never her dip, her own loss or her
   own decline either. So it doesn't move her up the list, except past a pen mate whose own loss it
   shrank.
5. Holding up better than her pen never gives a cow a dip.
6. Cows in a named hospital never excuse one another. Once the hospitals are named, moving into any
   other pen never makes its drop her own, however slowly it came.
7. After a sharp fall, a dip never ends or disappears just because it has lasted long, with or without
   her own decline.
8. No lost milk is counted twice, and no more is counted than she fell short by.
9. The cows most in need of attention come first, and no cow in milk is left off the list.
10. One bad day isn't a dip: `--alert` changes no curve, no dip, and no loss for the week or since
    calving.

## Other rules
These are the rules that neither SPEC.md nor README.md gives.

### Records
- A record with no calving on or before its date refuses the run. `--skip-unmatched` says how many it
  left out. The run is otherwise the one that the files give without those rows, even if that's a
  refusal for having no records or no such pen. A row that can't be read is still refused.
- A row that repeats another counts once. Two rows that differ about one milking are refused, and so
  are two that give one calving date different lactations.
- Two columns with one name, in either case, are refused if that column is used.
- A reading over 500, or a milking over 24, is refused as an error.
- A calving after the report's day is ignored. The day of a calving is day 0 of the new lactation.
- A row beyond the milkings that were due is still added to her day.
- On a day that she changes pens, she counts in the later pen.
- A pen in `--pen`, `--hospital` or `--milkings` has to be in the records, up to the report's day.
  That goes for a setting that hasn't begun, too.
- `--out` can't be an input, and `sample` never replaces a file.

### Curves
- An age group needs 5 lactations that span 60 days, and a fit that rises and then falls, to get its
  own shape. Otherwise it takes the whole herd's, or else a textbook one, and the sheet says which.
- Only the first 365 days of a lactation shape a curve, and a curve is level after day 730.
- If a cow has 30 or more complete days and they vary by over 10%, her curve is put a little under her
  median well day, 3% at 15%, to make up for chance dips.

### Dips and sharp falls
- A missed day adds no loss. It neither ends a dip nor breaks the 3 days of a sharp fall, unless the
  next reading is over 7 days later.
- A rise in her pen never helps to make a sharp fall: her own milk has to be a quarter down. She's
  also allowed her pen's deepest fall since her last well day, even if the pen has recovered.
- After a sharp fall, a stretch between dips counts as well days only once it has beaten the 8% line
  by a fifth of a day's milk, which is 3 days on her curve. Low days never count if they're most of it.
- Between two such well days that are up to 28 days apart, every day that makes no dip counts too.
- After a sharp fall, her pen is measured from where it stood on her well days, if that was 5% or
  more higher. So she may show a long pen drop when her pen mates no longer do.

### Spells of high readings
- A cow's spell has to be over 7%, clear of her days' noise, and above any level that she kept before.
  It also needs 3 days before it, and half as many normal days as it has high ones. A gradual rise in
  her first 4 weeks of records is the end of a poor start.
- Coming down by a quarter from a rise that was most of her days until then is a sharp fall. That rise
  stays her usual level even once it's under half of her days, since that's also how a poor start and a
  lasting illness look. It's only a spell if she fell to 15% under where it began, or came back.
- A pen's spells start from 4%, and are taken off the cows who shared them. A steady trend in all of
  the pens is put down to the shapes, so a sudden rise after one is a spell. But if that leaves milk
  falling 0.15% a day faster than the textbook shape, the rise is a recovery.
- When cows with under a week of records become half of a pen, its spells are looked for afresh.

### Pens
- A pen's drop from its usual level is added back before curves are fitted, so it doesn't lower them.
  So is a drop of 3 days or more in which most of its cows are 5% under their own median day before it.
  That lasts until most of those recover, or until they're under a third of the pen.
- A drop is only added back as far as she shared it, if she beat her pen by 6% or more on a quarter of
  its days. That goes by her 14 well days on each side of it, or her first 5 after it if she has none
  before.
- A long drop is shown as the pen's loss, unless every curve has sunk to it.
- If all of the cows in a pen of fewer than 4 drop together, each can have a sharp fall.
- While hospitals are guessed, a pen is taken for one if, on three days in four, a third of its cows
  were moved there, haven't yet milked normally, and are 15% down. It then has no level at all.
- While they're guessed, a moved cow counts toward her new pen after 3 normal days in a row, or at once
  if more than half of her old pen (and at least 4 cows) moved there with her. While that pen is in a
  drop, a day is normal if she keeps up with it.
- A moved cow's allowance for a slide is measured beside her last pen that needed no allowance, since
  those two first both had cows. It's no more than she fell by in her best 14 days there, nor than the
  cows who made that move about then fell by, if there were 3 or more.
- That has to be 3% past the pen's level, and more than its cows' own declines could give by chance.
  It's then her pen loss, though her pen mates may show none, and it's no part of her curve or decline.

### Her own decline
- Without `--own-decline`, a cow who dries off much faster than her peers shows as a long dip.
- One wild reading, a few days far from any others, and under 8 days between steps don't set her rate.
  Nor do days after 730, where every curve is level, and they don't count toward the 30 that it needs.
- Her days in a pen's drop, or on one side of a step of 2.5% in its level, are only compared with one
  another for her decline. With the option, the groups' shapes are fitted in the same way.
- With the option, a sharp fall is measured from the decline of her days before it. She's well again
  when she rises to that decline, but not when it comes down to her, nor on one wild reading, nor
  while milk a quarter under where she fell from would pass.

### The list and the sheet
- A cow is in milk if her latest calving has a record, even a missed one, in the last 14 days.
  Earlier lactations and other cows help to fit the shapes and pen levels, but aren't shown.
- The sheet's heading doesn't count a cow who is down today as in a dip.
- A cow is fading if her own decline prints as 6.0 or more, so 5.96 counts.
- Ties on the list go by the cow's name, compared as text.
- The sheet's heading and its two panels are always for the whole herd.

### Warnings
- Warnings go to standard error and on the sheet: for skipped records, a pen whose days mostly lack a
  reading, milk after what looks like a dry period, a report day long after most cows' last record,
  pens that have gone unread, and pens that `--alert` couldn't check. The last two name them in order
  of name, and change nothing on the list. A pen can be in both.
- For the warning on unread pens, a pen's cows are those whose last record since their latest calving
  is in it, and is less than 14 days older than the pen's last record.
