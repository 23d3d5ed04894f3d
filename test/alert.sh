#!/bin/sh
# Runs the built program, $PROGRAM, with --alert on a large dairy: 10,000 cows and 9 million records.
set -eu

"$PROGRAM" sample farm --cows 10000
"$PROGRAM" list farm/milkings.csv farm/calvings.csv > list.csv
"$PROGRAM" list farm/milkings.csv farm/calvings.csv --alert 10 > alert.csv
"$PROGRAM" sheet farm/milkings.csv farm/calvings.csv --alert 10 --out alert.svg
rm -r farm

python3 - <<'END'
import csv
import xml.etree.ElementTree as xml

# An alert changes only the rank, status and latest figure, and the last two only if she's down.
plain = {row["cow"]: row for row in csv.DictReader(open("list.csv"))}
alerted = list(csv.DictReader(open("alert.csv")))
down = [row for row in alerted if row["status"] == "down today"]
assert len(alerted) == len(plain) and down
for row in alerted:
    changed = {name for name in row if row[name] != plain[row["cow"]][name]} - {"rank"}
    assert changed == ({"status", "own_latest_kg"} if row["status"] == "down today" else set()), row

assert all(plain[row["cow"]]["status"] != "in a dip" for row in down)
latest = [float(row["own_latest_kg"] or 0) for row in alerted]
assert latest == sorted(latest, reverse=True)
labels = [text.text for text in xml.parse("alert.svg").iterfind(".//{*}text")]
assert labels.count("down today") == len(down)
assert labels[labels.index("down today by 10% or more") - 1] == f"{len(down):,}"
END
