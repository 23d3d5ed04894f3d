# Reviews

## 2027-01-09, of 530a084

**Tried, with no bug found:** the edges of `--alert` and `--as-of`; shuffled, doubled and cut files;
odd names, numbers, encodings and line ends; pipes, links and a full disk; 24,000 wild small herds
(no panic); 4,700 herds with known falls, declines, moves and even pen drops (the few misses that I
looked into were limits that README.md or NOTES.md names); and 10,000 cows (3 to 11 seconds). The
slowest run was 75 seconds, for four years of 1,000 cows with only their first calvings, and it warned
of the missing ones. The sheets were measured in Chromium.

The inputs below come from this script, unless they say otherwise. It writes 100 days of 40 healthy
cows in one pen. Call it as shown, and then run `milksheet list m.csv c.csv`.

```python
import datetime as dt, math
def herd(part, cows=40):  # part(cow, day) is how much of her normal milk she gives
    m, c = open("m.csv", "w"), open("c.csv", "w")
    m.write("cow,date,pen,milk\n"); c.write("cow,date,lactation\n")
    date = lambda day: dt.date(2026, 9, 1) + dt.timedelta(day)
    for cow in range(1, cows + 1):
        c.write(f"{cow},{date(-4 * cow)},2\n")
        for day in range(100):
            t = day + 4 * cow + 1
            milk = 20 * t**0.2 * math.exp(-0.0035 * t) * part(cow, day)
            m.write(f"{cow},{date(day)},North,{milk:.2f}\n")
```

### Bugs, worst first

**1. A cow who holds up through her pen's long drop heads the list, with milk that she never lost.**
- Input: `herd(lambda cow, day: 0.8 if 60 <= day < 93 and cow != 20 else 1)`. The pen is 20% down for
  33 days and then recovers. Cow 20 milks normally on every day.
- Right: she has no dip and no loss, as with the same rows of hers in `herd(lambda cow, day: 1)`.
  README.md says that "a cow who fell no further than they did gets no dip from it", and by SPEC.md
  and rule 4 a pen's drop doesn't move her up the list. Every cow had 60 complete days before it.
- Got: `1,20,North,2,179,in a dip,2,7.5,53.1,574.7,0.0,262.1`, with no warning. It's much the same with
  `--no-hospital` or `--own-decline`. With `--alert 20 --as-of 2026-12-03` she's "down today".
- A drop of 25 days does it, and one of 24 doesn't. She needn't hold up fully: in
  `herd(lambda cow, day: 0.9 - 0.05 * (cow % 5) if 60 <= day < 93 else 1)` every cow falls by 10% to
  30%, and the 8 who fell least are "in a dip", at the top. In three herds of 700 with a year's records,
  days that vary by 4% and falls of 10% to 30% for five weeks, 5, 2 and 0 healthy cows were in a dip.

**2. After a spell of high readings, normal milk is counted as lost.**
- Input: `herd(lambda cow, day: 1.15 if 60 <= day < 90 and cow == 20 else 1)`. Cow 20 has 60 normal
  days, 30 that are 15% higher, and 10 normal ones.
- Right: "no dip now", and nothing lost, since she was never under her usual level. NOTES.md says that
  this is the level of most of her days, and that a rise covering under half of them is a spell of high
  readings. README.md says that coming back from one isn't a fall.
- Got: `1,20,North,2,179,in a dip,2,4.5,31.8,358.4,0.0,0.0`, and much the same with `--own-decline`.
  A spell of 25 days does it, and one of 24 doesn't. Cow 615, of the test "coming back from a spell of
  high readings isn't a fall", is also "in a dip" with `--as-of 2026-11-13`, with 262.7 kg lost.
- If the whole pen has the spell, as in `herd(lambda cow, day: 1.15 if 60 <= day < 90 else 1)`, all 40
  read "pen drop" on their normal milk, and cow 1 has lost 49.4 kg that week. This pen didn't begin high.

**3. A long name in capitals runs into her status on the card.** This is minor.
- Input: `herd(lambda cow, day: 1 if cow != 20 or day < 60 else 0.5 if day < 88 else 0)`, with cow 20
  renamed `MEADOWWOOD EMMA` in both files, and `sheet` in place of `list`.
- Right: no text overlaps, as the tickets on `--own-decline` and `--alert` ask.
- Got: her name covers 5 pixels of "in a dip, 12 days unread", in Chromium with Liberation Sans.

### For the owner to decide

Each of these was tried, and could hurt. Most are limits that README.md or NOTES.md already names.

1. **Should `--alert` warn when the report's day is hardly milked?** The sample has 6 cows down today at
   `--alert 10`. With just that morning's rows it has none, and no warning. One stray row dated a day
   or two later does the same.
2. **Should a cow with a missed reading today read "no dip now"?** With `--alert 20` she does after two
   days of 0, or after a day 45% down and then a missed one. A very ill cow is likely to miss a milking.
3. **Should a dip go when she's no better?** A cow who is 22% down from day 20 is first on day 70, with
   379.8 kg lost, and reads "no dip now" on day 99, with none. So does one at half her milk after only 4
   good days, and one who fell to 62% as her pen recovered from 80%. In another herd, so did a cow who
   fell by a third on day 5 after calving, while her curve was still rising.
4. **Should the alert go by her pen's milk, and not by her whole curve?** `--alert 20` misses a cow a
   quarter under a pen at 70%. It also misses one who loses 28% overnight in a pen that's 15% up.
5. **Should a 0 or blank for a milking that wasn't due spoil her day?** Set the sample's third milkings
   to 0 from 2026-12-21, and pass `--milkings 3 --milkings 2@2026-12-21`. Then 238 of 262 cows read
   "no reading", and the warning blames the meters. With those rows left out, 9 do.
6. **Should cows who have calved, but have no rows, be warned of?** The first 118,000 lines of the
   sample's milkings list 132 of its 262 cows, with no warning.
7. **Should guessing the hospitals be the default?** A herd of 120 that was regrouped during a 20% drop
   had all 120 "in a dip", and none with `--no-hospital`. In a pen of 3, no option stops a shared drop
   from putting all 3 in a dip.
8. **Should `--own-decline` take a steep slide out of the dips?** Of 30 cows sliding by 20% a month, with
   50 days of records, all were in a dip without it, and 5 with it. Of the rest, 21 read "fading".
9. **Should the 8% line widen for uneven days?** When days vary by 15%, 202 of 300 healthy cows had a dip.
