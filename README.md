# milksheet

milksheet tells a dairy which cows need attention. It reads the milking records and the calving dates,
and works out the curve that each cow's milk should follow, from her own days and her peers'. When she
falls well under that curve by herself, that's a *dip*. When her whole pen falls, as it might from heat
or a bad ration, that's a *pen drop*, and it isn't held against her.

It can print the cows as a list, or draw a sheet with a small chart of each. On the sheet, milk lost in
her own dips is shaded red, and milk lost in her pen's drops is shaded blue. Either way, the cows most in
need of attention come first.

## Try it

Run these commands in this folder. They build the program, make up a dairy of 300 cows, and list the
five who need attention most.

    stet build && cp tmp/main tmp/milksheet && PATH="$PWD/tmp:$PATH"
    milksheet sample tmp/farm
    milksheet list tmp/farm/milkings.csv tmp/farm/calvings.csv --hospital Hospital --top 5

The last one prints this:

    rank,cow,pen,lactation,days_in_milk,status,dips,own_latest_kg,own_week_kg,own_total_kg,pen_week_kg,pen_total_kg
    1,1129,Hospital,2,26,in a dip,1,18.6,27.7,27.7,0.0,0.0
    2,1143,Hospital,2,164,in a dip,1,17.4,46.8,46.8,0.0,0.0
    3,1194,Hospital,2,159,in a dip,2,15.6,106.6,152.3,0.0,0.0
    4,1055,Hospital,2,227,in a dip,1,14.3,128.2,138.8,0.0,254.1
    5,1028,Hospital,1,259,in a dip,2,13.4,19.9,74.1,0.0,0.0

So cow 1129 was 18.6 kg short on her last day, and has lost 27.7 kg in her one dip. This command draws
the first 24 cows as an SVG, which you can open in a web browser:

    milksheet sheet tmp/farm/milkings.csv tmp/farm/calvings.csv --hospital Hospital --top 24 --out tmp/sheet.svg

## Reading the list

The list has a row for each cow in milk. It's for the *report's day*, which is the last day in the
records unless you choose another. A *complete day* is one on which all of her milkings were read.

| Column | What it says |
|-|-|
| `rank` | This is her place in the whole herd, where 1 needs attention most. |
| `cow`, `pen` | These are her name and the pen of her last record. |
| `lactation` | This is how many times she has calved. |
| `days_in_milk` | This counts the days from her latest calving to the report's day. |
| `status` | This says how she's doing now, as the next table explains. |
| `dips` | This counts her dips since she calved. |
| `own_latest_kg` | If she's in a dip or down today, this is how much she was short on her last complete day, after allowing for her pen. Otherwise it's 0. |
| `own_week_kg`, `own_total_kg` | These are the milk that she lost in her own dips, in the last 7 days and since she calved. |
| `pen_week_kg`, `pen_total_kg` | These are the milk that she lost in her pen's drops, over the same days. |
| `own_decline_pct` | With `--own-decline`, this is how much faster her milk falls off than her age group's, in percent a month. It's blank if she has too few days. |

Her status is the first of these that applies.

| Status | What it means |
|-|-|
| `too few readings` | She has under 5 complete days, so she has no curve and her losses are blank. |
| `in a dip` | Her last complete day is in a dip, and is under 14 days old. |
| `down today` | With `--alert N`, she's short by N% or more on the report's day, but isn't yet in a dip. |
| `no reading` | She has no complete day on the report's day or the two before. |
| `recovering` | She was in a dip in the last 7 days, but her last complete day isn't in one. |
| `pen drop` | She lost milk to her pen's drop on her last complete day. |
| `fading` | With `--own-decline`, her own decline is 6.0 or more. |
| `no dip now` | None of the above applies. |

## Your own records

You need two CSV files, one of milkings and one of calvings.

    cow,date,milking,pen,milk        cow,date,lactation
    1001,2026-11-30,1,North,14.2     1001,2026-09-12,2
    1001,2026-11-30,2,North,

Both are UTF-8. Rows and columns may be in any order, and other columns are ignored. `milking` counts
from 1 each day. Leave that column out if each row is a whole day, as for robots. A blank, `NA`, `0`
or an absent row is a missed reading, and a day with one has no total and shows as a gap. So a cow who
truly gave nothing shows as unread.

Name your hospital pens with `--hospital`, or pass `--no-hospital`. Both `list` and `sheet` take these
options:

| Option | Meaning |
|-|-|
| `--out FILE` | Save the list or the sheet instead of printing it. |
| `--top N`, `--pen NAME` | Show only the first N cows, or one pen's. The default is every cow in milk, so use these on a large herd. |
| `--as-of DATE` | Report on that day, and not the last in the records. |
| `--milkings N`, `--milkings PEN=N` | Say how many milkings a day the herd or a pen has. The default is the highest `milking` in the records. |
| `--milkings N@DATE`, `--milkings PEN=N@DATE` | Say the same from that date on, as in `--milkings 3 --milkings 2@2026-11-26`. On each day a pen takes its own latest setting that has begun, else the herd's, else the default. Of two with the same pen and date, the last given wins. |
| `--hospital PEN`, `--no-hospital` | Name a hospital pen, which may be repeated, or say that there's none. With neither, they're guessed. Giving both is a bad command. |
| `--own-decline` | Let each cow's curve decline at her own rate. The list gets a last column, `own_decline_pct`, and each card gives the figure. |
| `--fading` | Show only the fading cows, whatever their status. `--pen` and `--top` choose among those. It needs `--own-decline`. |
| `--alert N` | Mark a cow "down today" on her first bad day, if she's short by N% of her curve. N is a whole number from 10 to 50. Her card says how much, and the heading counts those cows in the whole herd. |
| `--skip-unmatched` | Leave out records with no calving before them, instead of refusing them. |
| `--unit lb` | Label the milk as pounds and not kg. |

The program exits with 1 for bad data, 2 for a bad command or an unreadable file, and 3 if it can't write.
A year of 10,000 cows (9 million records) takes about 7 seconds and 550 MB, and about half as long
again with `--own-decline`.

## How it decides

- **Her curve** is Wood's lactation curve. Its shape is fitted to her age group (first, second, or
  third and later lactation), and it's scaled to her median day outside her dips, or just under
  it if her days vary by over 10%.
- **Her own decline,** with `--own-decline`, is one steady percentage on top of that shape. At 5.0,
  every 30 days leave her 95% of what the shape would, and it's negative if she holds up better. It's
  fitted to the same days as her scale, leaving out wild readings and steps, and is held between -8.0
  and 8.0. It needs 30 such days, the first and last 45 days apart, and applies only between those two.
- **A cow is fading** if her own decline is 6.0 or more. She then reads "fading" and not "no dip now".
- **Her pen's level** on a day is its median cow's milk against that cow's curve. What she'd have
  lost by falling as far as her pen is never counted as hers. At 5% down or more, it's a pen drop.
- **A long drop** would pull the pen's curves down with it, so each cow is also compared with her own
  earlier days. While most of a pen's cows had 5 complete days before its drop began, a cow who fell
  no further than they did gets no dip from it. So long a drop isn't always shown as the pen's loss.
- **A cow who holds up** better than her pen has only what she really lost added back before her curve
  is fitted, so her normal days stay on it.
- **A spell of high readings** is a rise that covers under half of her days. It's taken off too, so it
  makes no loss of her normal days, and her dips are measured from those. The same goes for a pen.
- **A hospital pen** has no level, so every loss in it is her own. Once you've said which pens are
  hospitals, a cow counts toward any other pen's level from her first day there. Until then, a
  hospital is guessed from its many ill newcomers, and a moved cow first has to milk normally.
- **A pen's slow slide** may not show in its level, since its cows' curves follow it. Once you've named
  the hospitals, a cow who is moved there is still allowed what it has slid beside the pen she came from.
- **A dip** is a run of days on which she is a further 8% or more under her curve, and which
  together cost at least half a day's milk.
- **A sharp fall** is 3 complete days running, after at least 5 outside dips, on which her milk is a
  quarter or more under both the curve that those earlier days give her and the median of the last
  5 of them, allowing for her pen. After one, her curve stays scaled to her median well day, however
  many low days follow. Coming back to her usual level after a spell of high readings isn't a fall.
- **A cow is down today,** with `--alert N`, if she isn't in a dip, and on the report's day was short
  by N% of her curve or more, after allowing for her pen. That replaces any other status, and
  `own_latest_kg` is how much she was short. It's no dip, so it isn't shaded or added to her losses.
- **The order** is by her own loss on her last complete day if she's still in a dip or is down today,
  then in the last 7 days, and then since calving.
- **A pen has gone unread** if at least 4 of its cows, and more than half, have no complete day on the
  report's day or the two before. One warning names every such pen with its number of unread cows,
  even after they've left the list. A pen that was dried off together gets this warning too.
- **A pen is not checked,** with `--alert`, if at least 4 of its cows on the whole herd's list, and more
  than half, have no complete day on the report's day. One warning names every such pen with its
  number of such cows, and gives that day.

[NOTES.md](NOTES.md) has the rules that must always hold, and the finer ones.

## Limits

The figures here are from made-up herds.

### Those that a dairy will meet most

- **A cow with a missed reading today can read "no dip now",** even with `--alert` and after a bad day
  yesterday. She only reads "no reading" on her third such day.
- **Uneven days make false dips,** since the 8% line doesn't widen for them. If healthy cows' days vary by
  10%, one in eight has a false dip somewhere, and at 15% about half do. A pen of 100 such cows also has
  a few chance days 5% down in a year. From about 20%, the curves can end up too high, and show a long
  pen drop that never happened.
- **Guessing the hospitals** goes wrong both ways, so pass `--hospital` or `--no-hospital`. If nearly
  all cows are regrouped during a drop, each gets it as her own dip. So do the cows of a pen that had
  fewer than 4 settled ones when it dropped. And if the records are no longer than a hospital stay,
  cows who were moved there before they fell can excuse up to four ill cows in five.
- **Some gaps in the files get no warning.** There's none for a cow who has calved but has no rows, so
  she's just absent from the list. Nor is there one for a calving that was missed before the records
  began, so that cow is judged as if she were late in her last lactation.
- **Two dates for one lactation count as two calvings,** with no warning.
- **Records that are over a week apart can hide a long dip,** since such a gap ends a run of low days.
- **A long dip can go while she's no better,** unless it began with a sharp fall. Her curve sinks to her
  low days once they're about three quarters of all. So a cow who was low almost from calving, or who
  slid slowly, may be taken for a small milker.
- **Not every big fall is sharp.** While her milk is still rising, a fall of 35% may not be. A pen's bad
  day, or over a week unread, can also cost her a dip. And a fall just as her pen recovers is sharp only
  if her own milk drops by a quarter, so going from her pen's 80% to her own 62% isn't.
- **A pen of fewer than 4 cows** has no level, so a drop that they share is each one's own. So is a
  day of a larger pen's drop on which fewer than 4 were read.
- **The sheet cuts long names to their ends,** so two pens can look alike there, and a long name in
  capitals can run into her status. The list has the whole names.

### Rarer ones

- **A drop during which most of the pen calved** can't be told from a pen of small milkers, so a cow
  who didn't calve then, or who has since moved on, may get it as her own dip or even a sharp fall.
  That's soon so of a pen for fresh cows. With one, a drop of weeks in the whole herd gave up to one
  healthy cow in twenty a dip.
- **A cow who calved during a drop** has no usual level until it ends. Until then, if she held up at
  first and then fell to her pen's level, that reads as her own dip. And if she falls ill just as the
  pen recovers, by about what it regains, she's taken to have held up, and has no dip.
- **A borderline dip** can be tipped by a short pen drop, which then moves her up the list. Refitting
  moves the curves by up to about 1%, or by several in a small herd whose cows decline at very
  different rates. And if her pen stood above its curves, that part of its drop isn't allowed for.
  This moved under 1 pen mate in 200 in the sample dairy, and 3 in 100 in such small herds.
- **Some slides can't be told from the records,** and a cow who is moved into one gets it as her own dip.
  That's so of what came before the records, or before her old pen had cows, and of a slide in a pen that
  has nearly all of an age group. So it is of one that's within chance: if cows' rates vary by 3% a
  month, that's about 5% over 100 days in pens of 40, and 12% over a year. It's more where
  one pen's cows come and go much faster, unless several made the same move. Chance beyond that can
  excuse part of the dip of a cow who falls just as she's moved.
- **A slow slide in the whole herd** passes for its shape too, so a cow who holds up through it seems to
  rise, and her earlier days can be a dip. That was so in 1 of about 100 such herds.
- **A pen that began high,** as in the first days of the records, can't be told from one that has been
  down ever since, and may be shown so. One that began low, for over half of the records, has had a
  spell since, so its cows' dips are measured from the low level.
- **A poor start** can't be told from a later spell of high readings. If she rises abruptly from one,
  and falls back for longer than she was up, she has no dip unless that was a sharp fall.
- **A spell can be missed** if it bends its own shape, as in a herd of under ten, or if it's under
  about 10% and days vary by 4%. That was so for 1 in 200 cows' spells, and 1 in 100 pens'. A whole
  herd's spell can also be missed if its milk normally falls 4.5% a month faster than the textbook
  shape. A slower slide in the whole herd passes for its shape, so a sudden recovery from it is taken
  for a spell.
- **A long drop can still bend a shape** where there's little else to fit it to, as in a herd of under
  ten, or one that calved together just before it. Of 2,700 herds with a drop of up to five months,
  under 1 in 100 had more cows with a dip than without the drop.

### With `--own-decline`

With this option, in herds of 700 whose rates vary by 3% a month and days by 4%, none of 5,000
well cows was in a dip, where 539 were without it. Cows who had dropped 20% or more were all found.
It has limits of its own:

- **Uneven days can blur a step and a decline.** When days vary by 4%, a cow who dropped 15% and stayed
  there loses about one in seven of the open dips that she'd have without the option, and gains fewer.
  At 2% she loses almost none. With only 45 days her figure can be 1.5 out, or more after long illnesses.
- **A slide that covers most of her days is her decline,** up to 8.0, and not a dip. With 50 days of
  records, that took over half of the cows who were sliding by 20% a month out of their dips. Use
  `--fading` to look for them.
- **A pen's slow slide may pass for its cows' own declines,** and so may a slow recovery from a drop.
  That's worst in a small pen, or when the records have only a few weeks outside the drop. A sudden
  drop moved the figures by about 0.2 in pens of 40, and by 0.5 in pens of 4, but at worst by 5.
- **A recovery can be missed.** After a sharp fall, she stays in her dip if she only creeps back to her
  own decline, or if that has taken nearly a fifth of her milk meanwhile, as in 75 days at 8.0. Of cows
  with up to three illnesses of up to 40 days, under 1 in 100 was left in a dip.
- **It's measured from her group,** so in a herd of a few cows, one fast decliner lowers the others'.

### With `--alert`

With `--alert 20`, in herds of 700 of that kind, 310 of 323 cows who lost 25% to 47% overnight were down
today or in a dip, and 1 of 5,277 well cows was down today. Its limits are these:

- **It needs her whole day.** Until the last milking of the report's day is in, no cow is down today.
  The run warns of the pens that were not checked, and `--as-of` gives the day before.
- **A low N catches well cows.** At 10, 160 of those well cows were down today, or 14 with
  `--own-decline`.
- **In a pen that has dropped,** N% is still of her whole curve. A cow who gives a quarter less than
  a pen at 70% is 17.5% short. That was 8 of the 13 who were missed.
- **Where a pen's drop can be taken for her own dip,** as above, it can make her down today on its
  first day.

## What's proved and what's tested

A rule that's proved has been checked by the compiler for every possible input. One that's only tested
has been tried on made-up herds whose true losses are known. The program hasn't been tried on a real
dairy's records.

The proofs cover the steps from a cow's readings to her place on the list. These steps are only tested,
and every rule below depends on some of them:

- Reading the files and options, including that a blank, `NA` or `0` is a missed reading.
- Choosing the report's day, and the pen that each of her days counts in.
- How well a curve or her own decline fits her. A wrong curve can give a well cow a dip, or hide one.
- Finding the pens' levels, long drops and slides, guessing the hospitals, and giving her day its pen's
  level.
- Finding spells of high readings, and how much of her pen's drop or rise she shared.
- Printing the list, drawing the sheet, and choosing cows by `--top`, `--pen` or `--fading`.

Given those, these rules are proved for every input:

- **Missed readings.** A day has a total if, and only if, every milking that was due has a reading.
  What's due is set by `--milkings`, as above, and by the busier pen on a day that she moves. A row for
  a later milking, even a blank or `0`, makes it and those before it due too. A total counts each
  milking once. A day with no total is never fitted, and shows no loss. A run is refused if
  `--milkings` names a pen that isn't in the records.
- **Calvings.** Each record belongs to exactly one calving, her latest on or before its day. Each
  record with none is counted once as it's read, and refuses the run unless it's to be skipped. A
  skipped one changes nothing that the report is made from: no cow's records, no pen, and neither the
  last day nor the highest milking. Which one the message names is only tested.
- **Dips.** Every run of low days that cost half a day's milk is found whole, and nothing else is a
  dip. No day is in two dips.
- **Fitting.** Days in a dip are left out of the fit. That's checked on every run, and the curves are
  refitted until it's so. If she has 5 complete days and no sharp fall, a complete day is left out only
  if it was in a dip at some point in the refitting. That few good days are left out, and that she
  gets a curve at all, are only tested.
- **Her own decline.** She has none without the option. With it, it's fitted to no missed reading and
  no day in a dip. It starts and stops on complete days outside her dips, at least 45 days apart. That
  she gets one when she has enough days, and that a step or a pen's drop is no part of it, are only
  tested.
- **Totals.** Her own loss is the sum over her days in dips, and her pen loss the sum over its drops,
  both for the last 7 days and since calving. Together they're never more than she fell short of her
  curve by, and a cow with a dip always has a loss.
- **The order.** Every cow in milk is ranked once, by her own loss on her last complete day, then in
  the last 7 days, and then since calving, as above. Pen losses play no part. That ties go by name is
  only tested.
- **Her status.** She reads "in a dip" if, and only if, her last complete day is in one and is under
  14 days old. She reads "fading" only at 6.0 or more, and at that figure never reads "no dip now".
  When she reads "recovering", "pen drop" or "no reading" is only tested.
- **Down today.** She reads so if, and only if, there's an alert, the report's day is complete and in
  no dip, and she's short by N% of her curve after allowing for her pen. Her latest figure is then that
  shortfall. The alert changes no curve, no dip, and no loss for the week or since calving.
- **A named hospital.** On each day that counts in one, she's measured against her whole curve, and no
  loss is put down to her pen.
- **A pen's drop is never her own,** but that's proved only if the drop leaves the curves as they were,
  and only for the part of it that takes the pen under them. Then a cow who falls no further than her
  pen gets no new day in a dip, and passes only cows whose own loss shrank, with or without an alert.
  In a real run a drop does move the curves. That it then gives no dip to a cow who held up better than
  her pen is only tested.
- **After a sharp fall, her dip lasts,** but only parts of that are proved, and only without
  `--own-decline` and while her group's shape and her pen's levels stay as they were. Later days never
  undo or move a fall. If every day since it is 8% or more under her median well day, none is taken as
  well, however many there are. And she has no sharp fall if, allowing for her curve's shape and her
  pen, no day of hers is a quarter under another. That a fall is found at all, that her final curve
  keeps to her well days, and so that her dip lasts, are only tested.

Sharp falls are tested against a plain model, on a real curve, in a pen and with missed days. A pen's
drop is tested to give the cows who fall with it no dip for up to 110 days, also when it covers most of
the records or cows move into it, and no sharp fall for up to three months. Cows who hold up, spells and
moves into a slide are tested on drawn herds of 30 to 90, and the curves on days that vary by up to 15%.
The warnings are only tested too, and those on unread and unchecked pens against plain models.

To check the proofs and run the tests, use `stet prove --thorough` and then
`stet test --thorough --scripts`. [AGENTS.md](AGENTS.md) says how the code is laid out.
