#!/bin/sh
# Runs the built program, $PROGRAM, on a large dairy: 10,000 cows and 9 million records.
set -eu

"$PROGRAM" --help | grep -q usage
"$PROGRAM" sample farm --cows 10000
"$PROGRAM" list farm/milkings.csv farm/calvings.csv > list.csv
"$PROGRAM" sheet farm/milkings.csv farm/calvings.csv --out sheet.svg
"$PROGRAM" list farm/milkings.csv farm/calvings.csv --hospital Hospital \
  --milkings 4@2026-12-29 --milkings 2=3 > named.csv 2> warnings.txt
"$PROGRAM" list farm/milkings.csv farm/calvings.csv --own-decline > own.csv
"$PROGRAM" sheet farm/milkings.csv farm/calvings.csv --own-decline --out own.svg
rm -r farm

python3 - <<'END'
import csv
import xml.etree.ElementTree as xml

rows = list(csv.DictReader(open("list.csv")))
cards = [g for g in xml.parse("sheet.svg").iter() if g.get("class") == "card"]
assert len(rows) > 8000, len(rows)

# The sheet is valid XML, and has the list's cows in the list's order.
titles = [card.find("{*}text").text for card in cards]
assert titles == [f"{row['rank']}. Cow {row['cow']}" for row in rows]

# The sample's hospital cows are ill, and its pen 2 drops as a whole on the last days.
def share(pen, status):
    cows = [row for row in rows if row["pen"] == pen]
    return sum(row["status"] == status for row in cows) / len(cows)

assert share("Hospital", "in a dip") > 0.8, share("Hospital", "in a dip")
assert share("2", "pen drop") > 0.8, share("2", "pen drop")

# The sample's cows all decline much as their groups do, so their own declines change little.
rows = list(csv.DictReader(open("own.csv")))
declines = [float(row["own_decline_pct"]) for row in rows if row["own_decline_pct"]]
assert len(declines) > 6000 and sum(abs(each) < 2 for each in declines) > 0.95 * len(declines)
assert share("Hospital", "in a dip") > 0.8, share("Hospital", "in a dip")
assert share("2", "pen drop") > 0.8, share("2", "pen drop")
labels = [text.text for text in xml.parse("own.svg").iterfind(".//{*}text")]
assert sum(label.startswith("Own decline:") for label in labels) == len(declines)

# With a fourth milking due on the last three days, every pen but 2 has gone unread.
rows = list(csv.DictReader(open("named.csv")))
warning = open("warnings.txt").read()
assert warning.count("gone unread") == 1
assert {pen for pen in range(1, 201) if f" {pen} (" not in warning} == {2}
assert share("2", "pen drop") > 0.8, share("2", "pen drop")
END
