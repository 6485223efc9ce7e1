# Reviews

Each review describes the program at its commit. Since then, bugs 1, 7, 8, 9 and 10 have been fixed, within the
limits that README.md gives. The others are open.

## 2027-01-07, at 222acd9

I read all of the code and ran about 75 hand-written cases through the built program. They covered dittos
beside each kind of mark, dashes, ranges of days, totals, breaks, tables without headings, across, nested and
twice over, two weeks in one file, week 53, files that are cut short, doubled or linked, `keep`, and
`--to-decide` fed back into the plan. None crashed. A file with 200 MB of pictures took 1.5 s, and three
years of long reports against 1,000 phrases took 1.1 s. I found no fault in decisions or in the choice among
a week's files.

Below, each report begins "KW 41/2026" and is reviewed with `--as-of 2026-10-12`. Its table has the headings
`Tag | Tätigkeit | Stunden` unless others are given, and ¶ begins a new paragraph in a cell. The plan is:

    apprentice Anna: 5.10.2026 to 31.7.2029
    skill Verbindungen, 300 h: zinken
    skill Oberflächen, 240 h: lack
    skill Furnieren, 120 h: furnier
    skill Montage, 400 h: montage, montier
    school: berufsschule, unterricht, "schule"
    leave: urlaub, feiertag, "krank"

### Bugs, worst first

**1. What's typed into a form field is lost, with no note.** Here, [x] is a paragraph with a content control:
`<text:p><loext:content-control><text:span>x</text:span></loext:content-control></text:p>`, where `loext` is
`urn:org:documentfoundation:names:experimental:office:xmlns:loext:1.0`. As far as I know, that's how recent
LibreOffice saves the fields and drop-down lists of a Word form. I wrote it by hand, with no LibreOffice to try.

    Mo | Zinken         | 4
       | [Tür lackiert] | [4]

- Right: Oberflächen 4:00, since the text is visible, and hours are never silently dropped (rule 6).
- Seen: Oberflächen 0:00, no note, exit code 0. If all activities and hours are in such fields, the week
  counts with no hours, and each day has "nothing recorded".
- With a fourth column Lernort, `Mo | Zinken | 8 | [Berufsschule]` gives Verbindungen 8:00, and should give
  School 8:00 (rule 5).

**2. A dash for the activity undoes leave that's written beside the day.**

    Montag            | Zinken | 8
    Dienstag (Urlaub) | -      | 8
    Mittwoch          | "      | 8

- Right: Verbindungen 8:00 and Leave 16:00, as it prints when Tuesday's cell is empty. NOTES.md says that a
  dash is no activity, and rules 4 and 5 apply.
- Seen: Verbindungen 16:00 and Leave 0:00, so Wednesday's leave passes as taught. Tuesday is unexplained, and
  its 8:00 are unclassified.
- It needs no ditto: `Di Urlaub | – | –` leaves Tuesday unexplained. With "(Berufsschule)" for "(Urlaub)",
  Tuesday is school, but Wednesday still goes to Verbindungen. `Dienstag: dito | - | 8` isn't read as a ditto.

**3. A list of days that has a dash is misread, which can hide unexplained days.**

    Mo + Fr - Berufsschule | | 16

- Right: Tuesday to Thursday are unexplained (rule 4), as it prints for "Mo + Fr (Berufsschule)".
- Seen: "Unexplained days: none". "Montag und Mittwoch – Baustelle" hides Tuesday in the same way.
- The reverse: `Mo-Mi, Fr | Zinken | 32` lists Tuesday as "nothing recorded", though it's explained.

**4. Some totals are counted as more hours.** NOTES.md says that totals never are, and that Summe or Gesamt
names one in any column.

- `Fr | Montage Tür¶Montage Fenster | 2¶3¶5` should add 5:00 to Montage. It adds 10:00, with no note.
- `Mo | Zinken¶Lack¶Summe | 3¶3¶6` should add 6:00. It adds 12:00, of which "Summe" is 6:00 unclassified.
- After `Di | Berufsschule | 8`, the last rows ` | Gesamt Betrieb | 28` and ` | Gesamt Berufsschule | 8` should
  leave School at 8:00. It's 16:00, and the only note is on the 28. "Gesamtstunden Berufsschule" in the day
  column counts again too, with a note that its day is unclear. "Summe Berufsschule" doesn't count.

**5. Hours in a second column are dropped with no note if the row has other hours.** Under
`Tag | Tätigkeit | Stunden | Urlaub`:

    Mo | Zinken | 4 | 4

- Right: the second 4 is leave, or is noted. By NOTES.md, whatever looks like a time is noted even in the
  wrong column, and it is for `Di | | | 8`.
- Seen: Total 4:00, no note. Hours under Berufsschule or Überstunden vanish too. So does "4 Std." under
  Bemerkung, even in a row that has no other hours.

**6. Dittos can make the wrong column the activity.** With no headings, or under `Tag | Lernort | Arbeit | Stunden`:

    Mo | Werkstatt | Zinken gestemmt | 8
    Di | Werkstatt | "               | 8
    Mi | Werkstatt | "               | 8
    Do | Baustelle | Türen montiert  | 8
    Fr | Baustelle | "               | 4

- Right: Verbindungen 24:00 and Montage 12:00, as it prints with no headings when the dittos are written out.
  NOTES.md says that the two files say the same.
- Seen: all 36:00 are unclassified, as "Werkstatt" and "Baustelle". The real activities are nowhere on the sheet.

### For the owner to decide
Each of these follows README.md or NOTES.md, but gave a wrong figure with no note when I tried it.

**Work is written off as school or leave, and no `decide` line can take it back:**

- An unfilled line "Berufsschule: ________" or an unticked "☐ Berufsschule" just above the table is a school
  title. The whole week, 36:00, became school.
- A merged row "Berufsschule" above Tuesday makes Wednesday to Friday school too.
- "Schule Nordstadt: Türen montiert" and "Regal für die Schule gebaut" are school, and "Urlaubsvertretung im
  Lager" is leave.
- "Urlaub" with no hours, and then "Zinken | 4", makes those four hours leave.

**School or leave counts as taught:**

- `Mo | Berufsschule¶Zinken | 8` and then `Di | "¶Furnieren | 8` gives Furnieren 8:00, since a ditto that shares
  its hours isn't read. So it does if the ditto and "Furnieren" are two rows.
- After Monday's "Zinken", Tuesday has no activity and "Urlaub" in a side cell. Wednesday's `"` goes to Verbindungen.
- With columns for the workshop and the school, Monday has "Zinken" in the first and Tuesday "Furnieren" in the
  second. Wednesday's `"` in the workshop's column goes to Furnieren, which the workshop never taught.
- `"` in a side cell below "Berufsschule", beside "Furnieren". This is an open question in NOTES.md.
- `Montag (Berufsschule) | Zinken | 4` and then `5.10. | Furnieren | 4` gives Furnieren 4:00.
- Hours under "Stunden Schule" beside "Stunden Betrieb", a title "Berufsschule: BBS Nord", and a side cell "BS".
- The second page of a school table, after "Seite 2" or with its headings repeated.

**Hours are too many or too few:**

- A table that's pasted twice counts twice, if no day then exceeds 12 hours. A second week under just "Woche 42"
  is added to the first.
- A break under "Mittagspause" isn't taken off 7:00-16:00.
- A start time "7:00" under Zeit is seven hours, and a job "12" under "Auftrags-Nr." is twelve.
- "Zinken | 5" and then a bare 5 make five hours.
- An activity alone in a table after "Seite 2" is missed.

## 2027-01-07, second review, at 2e9f6b2

The code is as it was above, so those six bugs are still open, and I don't repeat them. I ran about 140
hand-written cases on what that review left: unfamiliar headings, the rest of a form (its top, signatures and
cutting lists), ways to name the week, page headers, embedded objects, encodings, the plan's syntax, odd
folders and copies. I also ran 12,000 files of random tables, with no crash, at 1.5 s for each thousand. A day
of 1,000 rows took 0.4 s, and one of 5,000 took 8 s. I found no bug in reading the folders or in finding copies.

The plan, the first line, the headings and ¶ are as above. All the XML is written by hand. Unless a note or a
refusal is mentioned, there was none, and the exit code was 0.

### Bugs, worst first

**7. Beside a column for school, the workshop's column "Betrieb" can be ignored.** Under
`Tag | Betrieb | Berufsschule | Stunden`:

    Mo | Zinken |                    | 8
    Di |        | Furniere und Leime | 8
    Mi | Lack   |                    | 8

- Right: Verbindungen 8:00, Oberflächen 8:00 and School 8:00. Such a week is read rightly if its workshop
  column has more text than its school column.
- Seen: 16:00 unclassified as "(no activity)", and Monday and Wednesday are unexplained. "Zinken" and "Lack" are
  nowhere on the sheet.
- With "Unterricht" for "Berufsschule", that happens even in a week with no school. And there,
  `Mo | Zinken | Furniere | 8` is School 8:00, though README.md leaves a row with both for the master.
- `Tag | Ausgeführte Arbeit | Hausaufgaben | Stunden` loses its work in the same way.

**8. Of two columns of activities, one is dropped, and so a tie is guessed.** Under
`Tag | Vormittag | Nachmittag | Stunden`:

    Mo | Zinken gestemmt | Tür lackiert | 8

- Right: 8:00 left for the master (rule 2), as it prints under "Tätigkeit vormittags" and "Tätigkeit nachmittags".
- Seen: Verbindungen 8:00. With just "Zinken" in the morning, it's Oberflächen 8:00. A day that only fills the
  dropped column is unexplained.
- So it is where the days run across, if a row with an empty first cell goes on below the row "Tätigkeit".

**9. A school heading is ignored if the day column has no heading.** Under ` | Berufsschule | Stunden`:

    Di | Furniere | 8

- Right: School 8:00 (rule 5, and Column headings in README.md), as it prints with "Tag" in the corner.
- Seen: Furnieren 8:00. So it is under ` | Betrieb | Berufsschule | Stunden`, if the school's column has more text.

**10. The rest of the form can hide an unexplained day.** The table has Monday to Thursday, and Friday should be
listed (rule 4). With any one of these, it isn't:

- A table above it with the rows `Name | Anna` and `Berufsschule | Freitag`, which would be in every week's
  report. `Berufsschule | Freitag | Ausbildungsjahr | 2` also adds School 2:00.
- A table of signatures below it: `9.10.2026 | Auszubildende | Ausbilder | Berufsschule`. So does the paragraph
  "09.10.2026 Unterschrift Auszubildende, Ausbilder, Berufsschule".
- The paragraph "Freitag nächster Woche habe ich Urlaub." below it.
- The master's own date, under `Datum | Tätigkeit | Stunden | Geprüft am`, in the rows
  `5.10. | Zinken | 8 | 9.10.` and `6.10. | Lack | 8 | 9.10.`. If he checks them on 12.10., the file is refused,
  as it "has hours for "5.10. 12.10."", and the week is missing.

**11. A report counts for the wrong week, or two weeks count as one.** These have no first line "KW 41/2026",
and are reviewed as of 2026-10-19.

- The form begins with a table whose captions stand above their values: `Nr. | Jahr | KW`, and then
  `42 | 2026 | 41`. It's for week 41. It counts for week 42, and week 41 is called missing. In the same way,
  `Ausbildungsjahr | Jahr | KW` over `2 | 2026 | 41` counts for 2026-W02, if the training had begun by then.
- "KW 41/2026 und 42/2026", with `Mo-Fr | Zinken | 40` and `Mo-Fr | Lack | 40`. NOTES.md says that a report which
  names more than one week isn't read. All 80:00 count for week 41, and week 42 is called missing.

**12. A last line of dashes in a cell changes where the hours go.**

    Mo | Urlaub¶Zinken¶- | 4¶4¶-

- Right: Leave 4:00 and Verbindungen 4:00, as it prints without the dashes. A dash is no activity, by NOTES.md.
- Seen: Leave 8:00. `Zinken¶Werkstatt gefegt¶- | 1¶7¶-` gives Verbindungen 8:00, and should give 1:00.

**13. A day's total counts again beside a table in its cell.** Under `Tag | Tätigkeit | Gesamt`, the row is
`Mo | (table) | 6`, and that table has `Tätigkeit | Std`, `Zinken | 3` and `Lack | 3`.

- Right: Total 6:00, since a day's total only stands in if the day has no other hours.
- Seen: Total 12:00, of which 6:00 are unclassified as "(no activity)".

**14. A page header that no page shows is read.** The file has a second `style:master-page`, after "Standard",
which nothing uses.

- Right: it changes nothing, since the text is never shown.
- Seen: if its header is "KW 40/2026", the file is refused as naming two weeks. If it's "Berufsschule", the week
  is in the first header and the body begins with the table, all 36:00 of a workshop's week are school.

**15. Weeks and days that were handed in or explained are listed as not** (rule 4).

- Each of these names a week and a year, but is refused as "it doesn't say which week and year it's for", and the
  week is missing: "Jahr 2026, KW 41", a row `Jahr | 2026 | KW | 41`, "KW 41 (2026)", "Woche 41/2026",
  "Woche vom 5.10.2026 bis 9.10.", and "KW 41/2026" in the page's footer.
- `Montag u. Dienstag | Zinken | 12` lists Tuesday as "nothing recorded".
- `Fr | krank (Berufsschule) | ` lists Friday as "no hours", though it's school or leave either way. It has no
  time, so no `decide` line can name it.

### For the owner to decide
Each of these follows README.md or NOTES.md, or they say nothing of it, but it gave a wrong figure.

**A slip in the plan makes school count as taught, with no error.** "Berufsschule: Zinken" went to Verbindungen
with each of these:

- `school: berufsschule  # auch Block`, since the comment becomes part of the phrase
- `school: berufsschule; unterricht`
- spaces before `school:`, which add it to the skill above. A space before `skill` loses that skill.

**School counts as taught in other ways:**

- "Berufsschultag: Furniere" has no phrase of the list in example/plan.txt. `berufsschul` would be found in it.
- A row `Berufsschule | Thema | Stunden` in the middle of the table marks nothing below it.
- `Berufsschule¶Zinken¶¶ | ¶4¶4` gives Verbindungen 4:00, since empty lines aren't used to pair a cell's lines.
  So too, `Werkstatt gefegt¶und aufgeräumt¶Furnieren | 7¶¶1` gives Furnieren 8:00.

**Work is written off as school:** `Dienstag (keine Berufsschule) | Tür lackiert | 8` is School 8:00, and a
`decide` line for it is refused. A line "Berufsschule fällt aus" does the same to the rest of its day.

**An unfilled form explains its days** if each has a printed row "Berufsschule" in a side column, or a placeholder
such as "<Tätigkeit, Urlaub oder Feiertag>". So does `Di | Urlaub | 0`.

**Hours are too many:**

- A cutting list after the report, with `Teil | Material | Stück` and `Seite | Eiche furniert | 2`, gives
  Furnieren 2:00, so that skill is no longer listed as not taught. The only note is that its day is unclear.
- A row that's struck through still counts.

**A Sunday names the week before:** "Woche vom 11.10.2026" counts for week 41, and not for the one that follows.
