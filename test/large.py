#!/usr/bin/env python3
"""Runs the built program on a large shop's three years of reports, and checks each sheet's hours,
before and after all that's unclassified is decided."""
import datetime
import os
import random
import subprocess
import time

APPRENTICES = 20
WEEKS = 156
FIRST_MONDAY = datetime.date(2026, 8, 3)
DAYS = ["Montag", "Dienstag", "Mittwoch", "Donnerstag", "Freitag"]

# Each activity, and the row of the sheet that its time belongs in.
ACTIVITIES = {
    "Schwalbenschwanzzinken": "Joints",
    "Türlackierung": "Surfaces",
    "Berufsschule: Zinken": "School",
    "Erholungsurlaub": "Leave",
    "Zinken lackiert": "Unclassified",
    "Werkstatt gefegt": "Unclassified",
}

DITTOS = ['"', "-„-", "dito", "s. o."]

NAMESPACES = " ".join(
    f'xmlns:{name}="urn:oasis:names:tc:opendocument:xmlns:{name}:1.0"' for name in ["office", "style", "table", "text"]
)

# Most of a real file is styles.
STYLES = '<style:style style:name="P1" style:family="paragraph"><style:text-properties/></style:style>' * 300

rng = random.Random(1)


def document(monday, title, rows):
    order = rng.sample(range(5), 5)
    table = "".join(
        "<table:table-row>"
        + "".join(f"<table:table-cell><text:p>{row[column]}</text:p></table:table-cell>" for column in order)
        + "</table:table-row>"
        for row in [("Tag", "Lernort", "Tätigkeit", "Themen des Unterrichts", "Stunden"), *rows]
    )
    return (
        f"<office:document {NAMESPACES}><office:styles>{STYLES}</office:styles><office:body><office:text>"
        f"<text:p>Woche ab {monday:%d.%m.%Y}</text:p><text:p>{title}</text:p><table:table>{table}</table:table>"
        "</office:text></office:body></office:document>"
    )


def write_book(name):
    """Leaves out the tenth week, and saves the twentieth twice. Returns the minutes for each row."""
    os.makedirs(f"books/{name}")
    expected = dict.fromkeys(ACTIVITIES.values(), 0)
    for week in range(WEEKS):
        if week == 9:
            continue
        is_block_school = week % 13 == 12
        title = "Berufsschule (Blockunterricht)" if is_block_school else "Wochenbericht"
        rows = []
        for day in DAYS:
            place = rng.choice(["Betrieb", "Betrieb", "Betrieb", "Berufsschule"])
            for label in [day, "", ""]:
                activity, minutes = rng.choice(list(ACTIVITIES)), 15 * rng.randint(1, 12)
                detail = " ".join("".join(rng.choices("bdfgmpst", k=6)) for _ in range(6))
                is_topic = rng.random() < 0.1
                texts = ("", f"{activity} {detail}") if is_topic else (f"{activity} {detail}", "")
                rows.append((label, place if label else "", *texts, f"{minutes / 60}".replace(".", ",")))
                is_marked = is_block_school or place == "Berufsschule" or is_topic
                row = ACTIVITIES[activity]
                expected["School" if is_marked and row != "Leave" else row] += minutes
            if not is_topic and rng.random() < 0.5:
                rows.append(("", "", rng.choice(DITTOS), "", "0,5"))
                expected["School" if is_marked and row != "Leave" else row] += 30
        for suffix in ["", " Kopie"] if week == 19 else [""]:
            with open(f"books/{name}/{week}{suffix}.fodt", "w", encoding="utf-8") as file:
                file.write(document(FIRST_MONDAY + datetime.timedelta(weeks=week), title, rows))
    return {**expected, "Total": sum(expected.values())}


books = {f"Lehrling {number}": write_book(f"Lehrling {number}") for number in range(APPRENTICES)}
last_day = FIRST_MONDAY + datetime.timedelta(weeks=WEEKS, days=-1)
with open("plan.txt", "w", encoding="utf-8") as plan:
    plan.write("skill Joints, 300 h: zinken\nskill Surfaces, 300 h: lack\nschool: berufsschule, unterricht\nleave: urlaub\n")
    plan.write("skill Others, 1 h: " + ", ".join(f"wort{number}" for number in range(500)) + "\n")
    plan.writelines(f"apprentice {name}: {FIRST_MONDAY} to {last_day}\n" for name in books)


def run(*options):
    started = time.monotonic()
    command = [os.environ["PROGRAM"], "plan.txt", "books", "--as-of", "2030-01-01", *options]
    output = subprocess.run(command, check=True, stdout=subprocess.PIPE, encoding="utf-8").stdout
    print(f"{APPRENTICES * WEEKS} reports took {time.monotonic() - started:.1f} s", *options)
    return output


def check(sheet, name, expected):
    assert sheet.startswith(f"{name}\n"), name
    shown = dict(line.split()[:2] for line in sheet.split("\n\n")[1].splitlines()[1:])
    for row, minutes in expected.items():
        assert shown[row] == f"{minutes // 60}:{minutes % 60:02}", (name, row, shown[row], minutes)
    assert "Missing weeks\n  2026-W41  from 2026-10-05\n\nUnexplained days: none\n" in sheet, name
    assert "Nearly identical weeks: none" in sheet and "Notes on the files" not in sheet, name


for sheet, (name, expected) in zip(run().split("\n\n\n"), books.items(), strict=True):
    check(sheet, name, expected)

questions = run("--to-decide")
print(f"{len(questions.splitlines())} lines to decide")
with open("plan.txt", "a", encoding="utf-8") as plan:
    plan.write(questions.replace(": ? ", ": Others "))
    plan.writelines(f"keep {name}: {week}.fodt\n" for name in books for week in range(WEEKS) if week != 9)

for sheet, (name, expected) in zip(run().split("\n\n\n"), books.items(), strict=True):
    check(sheet, name, {**expected, "Others": expected["Unclassified"], "Unclassified": 0})
    assert sheet.rstrip().endswith(f"Files not counted\n  {name}/19 Kopie.fodt  you kept another file for 2026-W51"), name
