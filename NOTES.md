# Notes

## Open questions
None.

## Rules that must always hold
Some of the known wrong answers in README.md break rules 4 to 6.

1. Every minute of a counted report goes to exactly one place: a skill, school, leave or the unclassified list.
2. An activity that matches two skills equally is left for me, the master, until I decide it, and never guessed.
3. Two files for the same week are never added together.
4. I'm shown every week that's missing and every working day that's unexplained, and none that was handed in or explained.
5. Time at school or on leave, such as an entry in a school column, never passes for something that my workshop has taught, unless I decide so. A mark never adds hours or loses any. The one exception is that a row whose own side cell has a mark that the day's rows above it lack is never a total with no name.
6. A file or a number of hours that can't be read is shown to me, and never silently dropped.
7. The apprentices' files are never changed.
8. A break only ever shortens its own row's span, once.
9. I'm shown every day whose own entries exceed 12 hours, and that changes no figure.
10. Each decision is either applied or shown to me. It moves all of its entries' minutes or none, and never adds or loses any.
11. Only a ditto is ever given another entry's words. It keeps its own days and hours, and never reaches into another file.
12. Text reads the same in a filled form field as outside one.

## Other rules
These are the ones that neither SPEC.md nor README.md gives.

### Files and weeks
- Subfolders are read, and links aren't. Hidden files are ignored, as are any but .fodt, .odt, .doc, .docx and .rtf. The last four are listed as not read.
- A file is refused if it has a DOCTYPE, is nested about a thousand deep, has more than 100 cells in a row, or repeats cells to more than a million characters.
- Comments, footnotes and deleted text aren't read. The nearest style that says whether text is shown decides, so a span can be shown in a hidden paragraph, but not in a hidden section. A text box is hidden with the text that it's anchored in.
- A report that names no week and year, or more than one week, isn't read. The year needs four digits, since "KW 25/26" may be two weeks. Dates after its last hours and its last entry for a bare weekday, such as a signature's, only matter if nothing else gives the week.
- Two files for a week say the same if they have the same entries, unless their marks change where an entry goes or what the master has to choose from. A ditto says the same as its words written out, unless it's left for the master as possible school or leave. While a week's files differ, their notes aren't shown.
- Copies are found without numbers, school and leave, and never between apprentices. A week is shown with its closest earlier one. Lines whose day gives its hours once are one entry, which is only copied if all of it is.

### Tables and days
- In a table with a heading for its days, a row that names a day is never a row of headings.
- Two rows of headings both head a column, unless the lower writes one of the upper's out again. Then the upper only heads the columns that the lower leaves empty.
- A table whose days run across has no further part with only activities.
- A table inside another is for the day that its row names, or the row above if its own has no text. Its entries come after all of the outer table's.
- Hours with no activity and no day, just below a row that's under Geprüft, are listed as "Geprüft", followed by that row's text unless their table is inside it.
- A day that's named again just below in another way, as "Montag" and then "5.10.", is one day, if it has a number there and the same remark.
- Hours whose day is unclear still count, but explain no day. So a weekly form that has no days leaves them all unexplained.
- Rows above a table's first headings are the rest of the form, and so is a table that continues one with no headings and no hours. Words for a day there that aren't school or leave, such as "Freitag: Zinken", are an activity without hours.

### Hours
- If a day or a cell gives its hours once for several activities, they're judged as one activity. So are a cell's activities if it has a different number of hours. Hours that are merged over several days are for all of them.
- A bare number is in the unit that its column's heading names. If that names none, it's hours, unless a column of time beside it counts minutes. Under a heading for times of day, such as Uhrzeit or Arbeitsbeginn, "7" and "7:00" are unclear, but "7:00–9:00" and "2 Std." count.
- Unclear hours are noted and not counted. That includes more than 24 for one activity on one day or on no day, and 7.15, 7.30 or 7.45, which may be decimals or minutes. Other decimals are rounded to the minute.
- Whatever looks like a time, such as "acht" or "ca. 2-3 h", is noted even under no day, in the wrong column or in a table whose columns are unclear. Other words there, such as a signature, aren't. Nor is a job number, which is only digits, dashes and slashes under a heading for jobs. A note that quotes a whole row quotes its ditto as written.

### Totals
- A total is named by a word such as Summe, Gesamt, Zusammen or Wochenstunden, in any column, or by just "Stunden" or "Arbeitszeit" in place of the day. In place of the activity, those two count as no activity.
- A total with no name may be the day's or the week's, and the day's may stand just before the week's. A number under a day that has no hours is that day's hours, so a week's unnamed total of up to 24 hours goes to a last day that has none.
- A total only stands in for hours if it's in a column of totals, and the day or the days that it's merged over have no other hours. A row "Summe 8" never does, since it may be the week's, and such a day is unexplained.

### School and leave
- A number is one of a mark's words, so "Schule 12" and "Berufsschule 5.10." aren't marks.
- A row that's only a school mark explains its day, but a day with nothing written under a school title doesn't. A row with no activity that's marked as both school and leave is leave. A dash is no activity, but one in a side column ends the mark above it.
- For titles, each line of a paragraph with line breaks counts as a paragraph, a merged row names a day if it begins with one, and a table with no text at all isn't text between two parts. A table inside another has a school mark for its title if that's just above it in its cell, or at the end of another cell of that row.
- Words under a school column heading are an activity, whatever else the heading says, and the heading holds where its table goes on without headings. A row that's merged over that column and the workshop's has text in both. Such a row is left for the master even if a title or a side cell makes it school.
- Hours in the school's column of hours mark their own row only. A row with hours in both columns has no mark, and hours that are merged over both are left for the master.
- Hours that are given once for several rows are school only if all the rows with an activity are. If just some are marked, what would go to a skill is left for the master.
- Lines under "Montag (Berufsschule)" are school, like those under a line "Berufsschule" with no hours. "Betrieb" ends any such line that's school by its own words.

### Dittos
- A ditto repeats an entry even if that has no hours. Words need a letter, so it passes over an activity "4711". "Dienstag: dito" with no activity is a ditto, but "so" isn't. One with no hours stands above the day's next lines as its words would.
- A ditto below "Montag war ich krank" is left for the master, though that text is no entry. Text that speaks of school or leave never names the workshop, and other text in a column that spoke of leave only ends the doubt about leave.

### Decisions
- A decision's week and days are written exactly as the sheet prints them, so `2026-W5` and `Tue+Mon` are mistakes. Its words are compared with the activity as the sheet prints it. An entry with no hours, unclear hours or zero hours has no time, so no decision names it, even if it's school or leave.
- A part `school` or `leave` may be in any case. If a skill has that name too, the word in lower case never means the skill.
- A kept file's path is compared as names are, but a file with exactly that spelling comes first. A path that still fits several files names none. The week's other files are listed even if they have the same entries.
- A line that begins with `decide` or `keep` and has a colon is a decision even if it's indented. A list only goes on below a decision if it ended in a comma above it.
- Mistakes in the plan's other lines are reported before those in its decisions.
