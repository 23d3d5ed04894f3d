#!/bin/sh
# Runs the built program, $PROGRAM, on a large dairy: 10,000 cows and 9 million records.
set -eu

"$PROGRAM" --help | grep -q usage
"$PROGRAM" sample farm --cows 10000

# Runs `list` or `sheet` on that dairy.
farm() {
  command=$1
  shift
  "$PROGRAM" "$command" farm/milkings.csv farm/calvings.csv "$@"
}

# Reading the records takes one core, so the sheets are drawn while the lists are made.
(
  farm sheet --out sheet.svg
  farm sheet --own-decline --out own.svg
  farm sheet --alert 10 --out alert.svg
) &
sheets=$!
farm list > list.csv
farm list --hospital Hospital --milkings 4@2026-12-29 --milkings 2=3 > named.csv 2> warnings.txt
farm list --own-decline > own.csv
farm list --alert 10 > alert.csv
wait "$sheets"
rm -r farm

python3 - <<'END'
import csv
import xml.etree.ElementTree as xml

rows = list(csv.DictReader(open("list.csv")))
cards = [g for g in xml.parse("sheet.svg").iter() if g.get("class") == "card"]
assert len(rows) > 8000, len(rows)

# The sheet is valid XML, and has the list's cows in the list's order.
titles = [card.find("{*}text").text for card in cards]
assert titles == [f"{row['rank']}. Cow {row['cow']}" for row in rows]

# The sample's hospital cows are ill, and its pen 2 drops as a whole on the last days.
def share(pen, status):
    cows = [row for row in rows if row["pen"] == pen]
    return sum(row["status"] == status for row in cows) / len(cows)

assert share("Hospital", "in a dip") > 0.8, share("Hospital", "in a dip")
assert share("2", "pen drop") > 0.8, share("2", "pen drop")

# The sample's cows all decline much as their groups do, so their own declines change little.
rows = list(csv.DictReader(open("own.csv")))
declines = [float(row["own_decline_pct"]) for row in rows if row["own_decline_pct"]]
assert len(declines) > 6000 and sum(abs(each) < 2 for each in declines) > 0.95 * len(declines)
assert share("Hospital", "in a dip") > 0.8, share("Hospital", "in a dip")
assert share("2", "pen drop") > 0.8, share("2", "pen drop")
labels = [text.text for text in xml.parse("own.svg").iterfind(".//{*}text")]
assert sum(label.startswith("Own decline:") for label in labels) == len(declines)

# With a fourth milking due on the last three days, every pen but 2 has gone unread.
rows = list(csv.DictReader(open("named.csv")))
warning = open("warnings.txt").read()
assert warning.count("gone unread") == 1
assert {pen for pen in range(1, 201) if f" {pen} (" not in warning} == {2}
assert share("2", "pen drop") > 0.8, share("2", "pen drop")

# An alert changes only the rank, status and latest figure, and the last two only if she's down.
plain = {row["cow"]: row for row in csv.DictReader(open("list.csv"))}
alerted = list(csv.DictReader(open("alert.csv")))
down = [row for row in alerted if row["status"] == "down today"]
assert len(alerted) == len(plain) and down
for row in alerted:
    changed = {name for name in row if row[name] != plain[row["cow"]][name]} - {"rank"}
    assert changed == ({"status", "own_latest_kg"} if row["status"] == "down today" else set()), row

assert all(plain[row["cow"]]["status"] != "in a dip" for row in down)
latest = [float(row["own_latest_kg"] or 0) for row in alerted]
assert latest == sorted(latest, reverse=True)
labels = [text.text for text in xml.parse("alert.svg").iterfind(".//{*}text")]
assert labels.count("down today") == len(down)
assert labels[labels.index("down today by 10% or more") - 1] == f"{len(down):,}"
END
