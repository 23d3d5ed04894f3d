# Reviews

## 2027-01-09, of 530a084

**Tried, with no bug found:** the edges of `--alert` and `--as-of`; shuffled, doubled and cut files;
odd names, numbers, encodings and line ends; pipes, links and a full disk; 24,000 wild small herds
(no panic); 4,700 herds with known falls, declines, moves and even pen drops (the few misses that I
looked into were limits that README.md or NOTES.md names); and 10,000 cows (3 to 11 seconds). The
slowest run was 75 seconds, for four years of 1,000 cows with only their first calvings, and it warned
of the missing ones. The sheets were measured in Chromium.

The inputs below come from this script, unless they say otherwise. It writes 100 days of 40 healthy
cows in one pen. Call it as shown, and then run `milksheet list m.csv c.csv`.

```python
import datetime as dt, math
def herd(part, cows=40):  # part(cow, day) is how much of her normal milk she gives
    m, c = open("m.csv", "w"), open("c.csv", "w")
    m.write("cow,date,pen,milk\n"); c.write("cow,date,lactation\n")
    date = lambda day: dt.date(2026, 9, 1) + dt.timedelta(day)
    for cow in range(1, cows + 1):
        c.write(f"{cow},{date(-4 * cow)},2\n")
        for day in range(100):
            t = day + 4 * cow + 1
            milk = 20 * t**0.2 * math.exp(-0.0035 * t) * part(cow, day)
            m.write(f"{cow},{date(day)},North,{milk:.2f}\n")
```

### Bugs, worst first

**1. A cow who holds up through her pen's long drop heads the list, with milk that she never lost.**
- Input: `herd(lambda cow, day: 0.8 if 60 <= day < 93 and cow != 20 else 1)`. The pen is 20% down for
  33 days and then recovers. Cow 20 milks normally on every day.
- Right: she has no dip and no loss, as with the same rows of hers in `herd(lambda cow, day: 1)`.
  README.md says that "a cow who fell no further than they did gets no dip from it", and by SPEC.md
  and rule 4 a pen's drop doesn't move her up the list. Every cow had 60 complete days before it.
- Got: `1,20,North,2,179,in a dip,2,7.5,53.1,574.7,0.0,262.1`, with no warning. It's much the same with
  `--no-hospital` or `--own-decline`. With `--alert 20 --as-of 2026-12-03` she's "down today".
- A drop of 25 days does it, and one of 24 doesn't. She needn't hold up fully: in
  `herd(lambda cow, day: 0.9 - 0.05 * (cow % 5) if 60 <= day < 93 else 1)` every cow falls by 10% to
  30%, and the 8 who fell least are "in a dip", at the top. In three herds of 700 with a year's records,
  days that vary by 4% and falls of 10% to 30% for five weeks, 5, 2 and 0 healthy cows were in a dip.

**2. After a spell of high readings, normal milk is counted as lost.**
- Input: `herd(lambda cow, day: 1.15 if 60 <= day < 90 and cow == 20 else 1)`. Cow 20 has 60 normal
  days, 30 that are 15% higher, and 10 normal ones.
- Right: "no dip now", and nothing lost, since she was never under her usual level. NOTES.md says that
  this is the level of most of her days, and that a rise covering under half of them is a spell of high
  readings. README.md says that coming back from one isn't a fall.
- Got: `1,20,North,2,179,in a dip,2,4.5,31.8,358.4,0.0,0.0`, and much the same with `--own-decline`.
  A spell of 25 days does it, and one of 24 doesn't. Cow 615, of the test "coming back from a spell of
  high readings isn't a fall", is also "in a dip" with `--as-of 2026-11-13`, with 262.7 kg lost.
- If the whole pen has the spell, as in `herd(lambda cow, day: 1.15 if 60 <= day < 90 else 1)`, all 40
  read "pen drop" on their normal milk, and cow 1 has lost 49.4 kg that week. This pen didn't begin high.

**3. A long name in capitals runs into her status on the card.** This is minor.
- Input: `herd(lambda cow, day: 1 if cow != 20 or day < 60 else 0.5 if day < 88 else 0)`, with cow 20
  renamed `MEADOWWOOD EMMA` in both files, and `sheet` in place of `list`.
- Right: no text overlaps, as the tickets on `--own-decline` and `--alert` ask.
- Got: her name covers 5 pixels of "in a dip, 12 days unread", in Chromium with Liberation Sans.

### For the owner to decide

Each of these was tried, and could hurt. Most are limits that README.md or NOTES.md already names.

1. **Should `--alert` warn when the report's day is hardly milked?** The sample has 6 cows down today at
   `--alert 10`. With just that morning's rows it has none, and no warning. One stray row dated a day
   or two later does the same.
2. **Should a cow with a missed reading today read "no dip now"?** With `--alert 20` she does after two
   days of 0, or after a day 45% down and then a missed one. A very ill cow is likely to miss a milking.
3. **Should a dip go when she's no better?** A cow who is 22% down from day 20 is first on day 70, with
   379.8 kg lost, and reads "no dip now" on day 99, with none. So does one at half her milk after only 4
   good days, and one who fell to 62% as her pen recovered from 80%. In another herd, so did a cow who
   fell by a third on day 5 after calving, while her curve was still rising.
4. **Should the alert go by her pen's milk, and not by her whole curve?** `--alert 20` misses a cow a
   quarter under a pen at 70%. It also misses one who loses 28% overnight in a pen that's 15% up.
5. **Should a 0 or blank for a milking that wasn't due spoil her day?** Set the sample's third milkings
   to 0 from 2026-12-21, and pass `--milkings 3 --milkings 2@2026-12-21`. Then 238 of 262 cows read
   "no reading", and the warning blames the meters. With those rows left out, 9 do.
6. **Should cows who have calved, but have no rows, be warned of?** The first 118,000 lines of the
   sample's milkings list 132 of its 262 cows, with no warning.
7. **Should guessing the hospitals be the default?** A herd of 120 that was regrouped during a 20% drop
   had all 120 "in a dip", and none with `--no-hospital`. In a pen of 3, no option stops a shared drop
   from putting all 3 in a dip.
8. **Should `--own-decline` take a steep slide out of the dips?** Of 30 cows sliding by 20% a month, with
   50 days of records, all were in a dip without it, and 5 with it. Of the rest, 21 read "fading".
9. **Should the 8% line widen for uneven days?** When days vary by 15%, 202 of 300 healthy cows had a dip.

## 2027-01-09, of f93c879

This one looked where the review above didn't. The code is the same, so its bugs and questions stand.

**Tried, with no bug found:** herds that calve in one season, with 7 to 120 days of records; a herd that
changes paddock every 1 to 20 days during a drop; a sudden drop in a pen of one age group; moves into a
pen that dropped suddenly, or after a sharp fall; a cow who falls ill in a long drop; one slow slider in
a small age group; and 10,000 cows with very uneven days, a pen each, or a new pen daily (4 to 15
seconds). A few seasonal herds whose heifers had a very flat curve got false dips, which I didn't look
into. Bug 1 came from about 2,900 herds whose pens slid or recovered slowly.

The inputs come from the script above. Where pens are given, write them in place of `North`.

### Bugs, worst first

**1. A cow who is moved into a pen that has slid slowly gets its drop as her own dip.**
- Input: `pen = lambda cow, day: "Late" if day + 4 * cow >= 150 else "Early"`, so that each cow moves on
  her 150th day, and `herd(lambda cow, day: 1 - 0.0025 * max(day - 20, 0) if pen(cow, day) == "Late" else 1)`.
  From day 20, pen Late slides to 20% down, and all of its cows are down alike. Pass `--no-hospital`.
- Right: nobody has a dip. By rule 10, once the hospitals are named, moving into any other pen never
  makes its drop her own. Rule 4 applies too, since every cow had 20 complete days before the slide.
  README.md says that a slow slide may pass for the cows' own declines, but not for their dips. If Late
  falls by 20% at once, on day 20 or 60, its 28 cows read "pen drop" and nobody has a dip.
- Got: cows 14 and 15 head the list, as in `1,14,Late,2,155,in a dip,1,2.6,15.5,15.5,0.0,0.0`. With
  `--own-decline`, 11 cows are "in a dip", led by `1,14,Late,2,155,in a dip,1,5.9,35.0,35.0,0.0,0.0,-3.4`,
  and the sheet says "No pen drop was found." Neither run warns.
- With `--own-decline` one move is enough. Put cows 21 to 40 in Late throughout, and move only cow 14
  there, on day 94: she's first, with 35.0 kg lost.
- With that option, a slow slide also gave a dip to a few cows who never moved, as to 4 in a random herd
  of 300 that slid by 13% over 78 days. I found no small input for that.

**2. A record that `--skip-unmatched` says it left out still changes every cow's answer.**
- Input: `herd(lambda cow, day: 0.7 if cow == 20 and day == 99 else 1)`, with the row
  `9999,2026-12-10,North,12.0` added to m.csv. Cow 9999 has no calving. Pass `--skip-unmatched --alert 20`.
- Right: the list that the file gives without that row, where cow 20 is first and "down today".
  README.md and NOTES.md say that such records are left out, and so does the run.
- Got: "Left out 1 record with no calving", and yet the report is for that row's day. All 40 cows read
  "no dip now", and cow 20 is 13th. With the row dated 2026-12-30, the list is empty, with warnings.
- Its milking counts too. Add `9999,2026-06-01,4,Test,1.0` to the sample's milkings, and all 262 cows
  read "too few readings", with warnings that blame the pens and their meters.
- Such records can also still refuse the run. Add `0,2026-10-21,North,12.0` and `0,2026-10-21,North,31.5`,
  as for two cows whose tags weren't read. It exits with 1, for "a different record of the same milking".

**3. The sheet gives two pens one name, so it doesn't say which of them dropped.** This is minor.
- Input: odd cows in `North Barn High Group`, even ones in `South Barn High Group`, and
  `herd(lambda cow, day: 0.8 if cow % 2 and day >= 96 else 1)`, with `sheet` in place of `list`.
- Right: a reader can tell that the north pen dropped, and which pen a cow is in. Neither README.md
  nor NOTES.md says that names are cut.
- Got: the panel's row is "…High Group", and every card says "Pen … High Group". Neither "North" nor
  "South" is anywhere in the SVG. `list` has the whole names.

### For the owner to decide

Each of these was tried, and none gave a warning.

1. **Should two dates for one lactation be refused?** NOTES.md refuses rows that "differ about one
   calving", but two dates count as two calvings. Cow 20, 40% down from day 80, is first with 246.3 kg
   lost. Add `20,2026-11-06,2` to c.csv, and it's 692.1. With `20,2026-12-06,2` she's 13th, with "too few
   readings".
2. **Should one bad day in her pen cost a cow her sharp fall?** Cow 20 is 20% down on day 20, and 40% down
   ever after. She's first on day 99, with 1,044.0 kg lost. If the whole pen also loses 30% on day 20
   alone, she's first on day 70, but reads "no dip now" on day 99, with nothing lost.
3. **Should a cow who is no better read "recovering"?** One who has been 30% down for 20 days does, once
   her pen falls by 25%. So do three cows who are 40% down in a pen of six, on a day that a healthy pen
   mate goes unread. One who is still 45% down after 8 unread days reads "no dip now".
4. **Should records that are over a week apart be warned of?** With a row every 14 days, a cow who has
   been 40% down for 50 days reads "no dip now", with nothing lost. With one every 7 days, she's first.
5. **Should a herd's slow slide be shown?** If the only pen slides to 20% down over 80 days, all 40 cows
   read "no dip now", no loss is totaled, and the sheet says "No pen drop was found." A slow slide in
   the heifers' pen also gave the one healthy heifer in another pen a past dip of 308.6 kg.
6. **Should a cow whose records begin a year after her last calving be warned of?** A healthy fresh cow
   whose new calving is missing, and whose last lactation ended before the records, is taken to be on day
   419. She heads the list, with 157.1 kg lost.
