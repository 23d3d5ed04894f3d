# milksheet

Small charts of each cow's milk since calving, against a curve fitted to her and her peers. Milk
lost in her own dips is shaded red, milk lost when her whole pen dropped is shaded blue, and both
are totaled. The cows most in need of attention come first.

## Running it

    stet build && cp tmp/main tmp/milksheet && PATH="$PWD/tmp:$PATH"

    milksheet sample tmp/farm        # a made-up dairy of 300 cows
    milksheet sheet tmp/farm/milkings.csv tmp/farm/calvings.csv --top 24 --out tmp/sheet.svg
    milksheet list tmp/farm/milkings.csv tmp/farm/calvings.csv --pen 2

`sheet` draws the SVG, and `list` prints the same cows as CSV. Both take these options:

| Option | Meaning |
|-|-|
| `--out FILE` | Save instead of printing. |
| `--top N`, `--pen NAME` | Show only the first N cows, or one pen's. The default is every cow in milk, so use these on a large herd. |
| `--as-of DATE` | Report on that day, and not the last in the records. |
| `--milkings N`, `--milkings PEN=N` | Milkings a day, for the herd or a pen. The default is the highest `milking` in the records. |
| `--skip-unmatched` | Leave out records with no calving before them, instead of refusing them. |
| `--unit lb` | Label the milk as pounds and not kg. |

It exits with 1 for bad data, 2 for a bad command or an unreadable file, and 3 if it can't write.
A year of 10,000 cows (9 million records) takes about 5 seconds and 550 MB.

## The two files

    cow,date,milking,pen,milk        cow,date,lactation
    1001,2026-11-30,1,North,14.2     1001,2026-09-12,2
    1001,2026-11-30,2,North,

Rows and columns may be in any order, and other columns are ignored. `milking` counts from 1 each
day. Leave that column out if each row is a whole day, as for robots. A blank, `NA`, `0` or an
absent row is a missed reading, and a day with one has no total and shows as a gap.

## How it decides

- **Her curve** is Wood's lactation curve. Its shape is fitted to her age group (first, second, or
  third and later lactation), and it's scaled to her median day outside her dips.
- **Her pen's level** on a day is its median cow's milk against that cow's curve. What she'd have
  lost by falling as far as her pen is never counted as hers. At 5% down or more, it's a pen drop.
- **A dip** is a run of days on which she is a further 8% or more under her curve, and which
  together cost at least half a day's milk.
- **A sharp fall** is 3 complete days running, after at least 5 outside dips, on which her milk is a
  quarter or more under both the curve that those earlier days give her and the median of the last
  5 of them, allowing for her pen. After one, her curve stays scaled to her median well day, however
  many low days follow. Coming back to her usual level after a spell of high readings isn't a fall.
- **The order** is by her own loss on her last complete day if she's still in a dip, then in the
  last 7 days, and then since calving.

Without a sharp fall, her curve sinks to her low days once they're about three quarters of all. So a
cow who was low almost from calving, or who slid slowly, may be taken for a small milker.

[NOTES.md](NOTES.md) has the finer rules and the open questions.

## What's proved and what's tested

Proved, for every input:
- A day has a total only if every milking that was due has a reading, and the total is their sum.
  Only a day with a total is compared with her curve. Working out how many were due is only tested.
- Each of a cow's days goes to her latest calving on or before it, and to no other. Sorting the
  rows by cow and day, and finding those with no calving, is only tested.
- The final curves are fitted to no day that's inside one of her final dips. This holds because the
  program checks it on every run, and refits until it's so. Telling which dates a dip covers,
  and that her other days are used, are only tested.
- With her curve held fixed, falling no further than her pen never adds to a day's own loss, and
  never makes the day low. Finding the pen's level, and the effect on her place, are only tested.
- A day's own loss and pen loss together are never more than she fell short by. Every day in a dip
  is low, and no day is in two dips. That every dip is found, and the totals, are only tested.
- Every cow in milk is on the list once, in the order above, and pen losses play no part in it.
  Who counts as in milk, and the three figures that she's ordered by, are only tested.

Also only tested: finding a sharp fall, that her dip then lasts, that a pen's drop isn't taken for
one, reading the files, the quality of the fit, the warnings and the drawing. The tests use made-up
herds whose true losses are known. It hasn't been tried on a real dairy's records.
