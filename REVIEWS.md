# Reviews

## 2027-01-07, at 222acd9

I read all of the code and ran about 75 hand-written cases through the built program. They covered dittos
beside each kind of mark, dashes, ranges of days, totals, breaks, tables without headings, across, nested and
twice over, two weeks in one file, week 53, files that are cut short, doubled or linked, `keep`, and
`--to-decide` fed back into the plan. None crashed. A file with 200 MB of pictures took 1.5 s, and three
years of long reports against 1,000 phrases took 1.1 s. I found no fault in decisions or in the choice among
a week's files.

Below, each report begins "KW 41/2026" and is reviewed with `--as-of 2026-10-12`. Its table has the headings
`Tag | Tätigkeit | Stunden` unless others are given, and ¶ begins a new paragraph in a cell. The plan is:

    apprentice Anna: 5.10.2026 to 31.7.2029
    skill Verbindungen, 300 h: zinken
    skill Oberflächen, 240 h: lack
    skill Furnieren, 120 h: furnier
    skill Montage, 400 h: montage, montier
    school: berufsschule, unterricht, "schule"
    leave: urlaub, feiertag, "krank"

### Bugs, worst first

**1. What's typed into a form field is lost, with no note.** Here, [x] is a paragraph with a content control:
`<text:p><loext:content-control><text:span>x</text:span></loext:content-control></text:p>`, where `loext` is
`urn:org:documentfoundation:names:experimental:office:xmlns:loext:1.0`. As far as I know, that's how recent
LibreOffice saves the fields and drop-down lists of a Word form. I wrote it by hand, with no LibreOffice to try.

    Mo | Zinken         | 4
       | [Tür lackiert] | [4]

- Right: Oberflächen 4:00, since the text is visible, and hours are never silently dropped (rule 6).
- Seen: Oberflächen 0:00, no note, exit code 0. If all activities and hours are in such fields, the week
  counts with no hours, and each day has "nothing recorded".
- With a fourth column Lernort, `Mo | Zinken | 8 | [Berufsschule]` gives Verbindungen 8:00, and should give
  School 8:00 (rule 5).

**2. A dash for the activity undoes leave that's written beside the day.**

    Montag            | Zinken | 8
    Dienstag (Urlaub) | -      | 8
    Mittwoch          | "      | 8

- Right: Verbindungen 8:00 and Leave 16:00, as it prints when Tuesday's cell is empty. NOTES.md says that a
  dash is no activity, and rules 4 and 5 apply.
- Seen: Verbindungen 16:00 and Leave 0:00, so Wednesday's leave passes as taught. Tuesday is unexplained, and
  its 8:00 are unclassified.
- It needs no ditto: `Di Urlaub | – | –` leaves Tuesday unexplained. With "(Berufsschule)" for "(Urlaub)",
  Tuesday is school, but Wednesday still goes to Verbindungen. `Dienstag: dito | - | 8` isn't read as a ditto.

**3. A list of days that has a dash is misread, which can hide unexplained days.**

    Mo + Fr - Berufsschule | | 16

- Right: Tuesday to Thursday are unexplained (rule 4), as it prints for "Mo + Fr (Berufsschule)".
- Seen: "Unexplained days: none". "Montag und Mittwoch – Baustelle" hides Tuesday in the same way.
- The reverse: `Mo-Mi, Fr | Zinken | 32` lists Tuesday as "nothing recorded", though it's explained.

**4. Some totals are counted as more hours.** NOTES.md says that totals never are, and that Summe or Gesamt
names one in any column.

- `Fr | Montage Tür¶Montage Fenster | 2¶3¶5` should add 5:00 to Montage. It adds 10:00, with no note.
- `Mo | Zinken¶Lack¶Summe | 3¶3¶6` should add 6:00. It adds 12:00, of which "Summe" is 6:00 unclassified.
- After `Di | Berufsschule | 8`, the last rows ` | Gesamt Betrieb | 28` and ` | Gesamt Berufsschule | 8` should
  leave School at 8:00. It's 16:00, and the only note is on the 28. "Gesamtstunden Berufsschule" in the day
  column counts again too, with a note that its day is unclear. "Summe Berufsschule" doesn't count.

**5. Hours in a second column are dropped with no note if the row has other hours.** Under
`Tag | Tätigkeit | Stunden | Urlaub`:

    Mo | Zinken | 4 | 4

- Right: the second 4 is leave, or is noted. By NOTES.md, whatever looks like a time is noted even in the
  wrong column, and it is for `Di | | | 8`.
- Seen: Total 4:00, no note. Hours under Berufsschule or Überstunden vanish too. So does "4 Std." under
  Bemerkung, even in a row that has no other hours.

**6. Dittos can make the wrong column the activity.** With no headings, or under `Tag | Lernort | Arbeit | Stunden`:

    Mo | Werkstatt | Zinken gestemmt | 8
    Di | Werkstatt | "               | 8
    Mi | Werkstatt | "               | 8
    Do | Baustelle | Türen montiert  | 8
    Fr | Baustelle | "               | 4

- Right: Verbindungen 24:00 and Montage 12:00, as it prints with no headings when the dittos are written out.
  NOTES.md says that the two files say the same.
- Seen: all 36:00 are unclassified, as "Werkstatt" and "Baustelle". The real activities are nowhere on the sheet.

### For the owner to decide
Each of these follows README.md or NOTES.md, but gave a wrong figure with no note when I tried it.

**Work is written off as school or leave, and no `decide` line can take it back:**

- An unfilled line "Berufsschule: ________" or an unticked "☐ Berufsschule" just above the table is a school
  title. The whole week, 36:00, became school.
- A merged row "Berufsschule" above Tuesday makes Wednesday to Friday school too.
- "Schule Nordstadt: Türen montiert" and "Regal für die Schule gebaut" are school, and "Urlaubsvertretung im
  Lager" is leave.
- "Urlaub" with no hours, and then "Zinken | 4", makes those four hours leave.

**School or leave counts as taught:**

- `Mo | Berufsschule¶Zinken | 8` and then `Di | "¶Furnieren | 8` gives Furnieren 8:00, since a ditto that shares
  its hours isn't read. So it does if the ditto and "Furnieren" are two rows.
- After Monday's "Zinken", Tuesday has no activity and "Urlaub" in a side cell. Wednesday's `"` goes to Verbindungen.
- With columns for the workshop and the school, Monday has "Zinken" in the first and Tuesday "Furnieren" in the
  second. Wednesday's `"` in the workshop's column goes to Furnieren, which the workshop never taught.
- `"` in a side cell below "Berufsschule", beside "Furnieren". This is an open question in NOTES.md.
- `Montag (Berufsschule) | Zinken | 4` and then `5.10. | Furnieren | 4` gives Furnieren 4:00.
- Hours under "Stunden Schule" beside "Stunden Betrieb", a title "Berufsschule: BBS Nord", and a side cell "BS".
- The second page of a school table, after "Seite 2" or with its headings repeated.

**Hours are too many or too few:**

- A table that's pasted twice counts twice, if no day then exceeds 12 hours. A second week under just "Woche 42"
  is added to the first.
- A break under "Mittagspause" isn't taken off 7:00-16:00.
- A start time "7:00" under Zeit is seven hours, and a job "12" under "Auftrags-Nr." is twelve.
- "Zinken | 5" and then a bare 5 make five hours.
- An activity alone in a table after "Seite 2" is missed.
