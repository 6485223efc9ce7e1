#!/usr/bin/env python3
"""Checks that a small file can't hold up the review, however it repeats its rows and cells."""
import itertools
import os
import subprocess

# Each takes a second or two at most, and the rest is for slow machines.
SECONDS = 20
COUNTS = [1, 30, 90, 250, 1_200, 4_000, 400_000]

NAMESPACES = " ".join(
    f'xmlns:{name}="urn:oasis:names:tc:opendocument:xmlns:{name}:1.0"' for name in ["office", "table", "text"]
)


def cell(text, repeats=1):
    return f'<table:table-cell table:number-columns-repeated="{repeats}"><text:p>{text}</text:p></table:table-cell>'


def row(texts, more="", repeats=1):
    return f'<table:table-row table:number-rows-repeated="{repeats}">{"".join(map(cell, texts))}{more}</table:table-row>'


def write(name, week, rows):
    with open(f"books/Anna/{name}.fodt", "w", encoding="utf-8") as file:
        file.write(
            f"<office:document {NAMESPACES}><office:body><office:text><text:p>KW {week}/2026</text:p>"
            f"<table:table>{rows}</table:table></office:text></office:body></office:document>"
        )


os.makedirs("books/Anna")
with open("plan.txt", "w", encoding="utf-8") as plan:
    plan.write("apprentice Anna: 5.10.2026 to 31.7.2029\nskill Joints, 9 h: zinken\nschool: berufsschule\n")
headings = ["Tag", "Tätigkeit", "Stunden"]
write("good", 41, row(headings) + row(["Mo", "Zinken", "8"]))

for rows, cells, text, hours in itertools.product(COUNTS, COUNTS, ["", "7"], ["", "1"]):
    work = row(["Mo", "gefegt " * 10, hours], cell(text, cells + 1), repeats=rows)
    write("odd", 42, row(headings, cell("", cells)) + work)
    case = f"{rows} rows of {cells} cells {text!r} with hours {hours!r}"
    command = [os.environ["PROGRAM"], "plan.txt", "books", "--as-of", "2026-10-19"]
    try:
        result = subprocess.run(command, capture_output=True, encoding="utf-8", timeout=SECONDS)
    except subprocess.TimeoutExpired:
        raise SystemExit(f"{case} took more than {SECONDS} s")
    is_refused = "odd.fodt wasn't read" in result.stderr
    assert result.returncode == int(is_refused) and " 8:00 " in result.stdout, case
    assert "too many" not in result.stderr or max(rows, cells) > 30, case
