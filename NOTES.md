# Notes

## Open questions
None.

## Rules that must always hold
1. Every minute of a counted report goes to exactly one place: a skill, school, leave or the unclassified list.
2. An activity that matches two skills equally is left for me, the master, until I decide it, and never guessed.
3. Two files for the same week are never added together.
4. I'm shown every week that's missing and every working day that's unexplained, and none that was handed in or explained.
5. Time at school or on leave never passes for something that my workshop has taught, and a mark never adds hours or loses any. The one exception is that a row whose own side cell has a mark that the day's rows above it lack is never a total with no name.
6. A file or a number of hours that can't be read is shown to me, and never silently dropped.
7. The apprentices' files are never changed.
8. A break only ever shortens its own row's span, once.
9. I'm shown every day whose own entries exceed 12 hours, and that changes no figure.
10. A decision moves all of its entries' minutes or none, and never adds or loses any.
11. Each decision is either applied or shown to me.
12. A ditto keeps its own days and hours, and never reaches into another file.
13. Only a ditto is ever given another entry's words.
14. Text reads the same in a filled form field as outside one.
15. An entry in a school column never counts as taught, unless I decide so.

## Other rules
- Working days are Monday to Friday. Public holidays aren't built in: list them as `closed`, or have them written as leave. Weekend work counts too.
- A report is due once its week is over. One for a week that hasn't begun, or is wholly outside the training, is listed and not counted.
- An activity matches two skills equally when it has as many phrases of one as of the other.
- Of two different files for one week, neither counts until the master keeps or removes one, and their notes aren't shown until then.
- Files with the same entries for a week count once, unless their marks change where an entry goes or what the master has to choose from. A week whose files differ isn't called missing, but one whose only file can't be read is.
- A report that names no week and year, or more than one week, isn't read. Dates after its last hours and its last entry for a bare weekday, such as a signature's, only matter if nothing else gives the week.
- A week's year needs four digits, since "KW 25/26" may be two weeks. With no other date, a report for "KW 41/26" isn't read.
- A weekly form that has no days leaves its week's days unexplained, and more than 24 hours on one of its lines are unclear.
- A number is one of a mark's words, so "Schule 12" and "Berufsschule 5.10." aren't marks.
- School or leave explains a day even without hours, and then adds none. Work needs words and more than zero hours, however few.
- If a day or a cell gives its hours once for several activities, they're judged as one activity. So are a cell's activities if it has a different number of hours.
- Hours that are merged over several days are for all of them. So is a merged total, if those days have no other hours.
- A day that's named again just below in another way, as "Montag" and then "5.10.", is one day, if it has a number there and the same remark.
- Lines under a school heading, such as "Montag (Berufsschule)" or a line "Berufsschule" with no hours, are school. A line "Betrieb" ends any such line that's school by its own words. "Urlaub" with no hours and then "Zinken 4" are one activity, which is leave.
- A row that's only a school mark explains its day. One with no activity that's marked as both school and leave is leave. A dash is no activity, but one in a side column ends the mark above it.
- A day in a paragraph, or in a table with no headings and no hours, has no entries if they'd explain it and it isn't just that day and a mark. A ditto below "Montag war ich krank" is still left for the master. Other words there, such as "Freitag: Zinken", are an activity without hours. Rows above a table's first headings are such a table, and so is one that continues such a table.
- A day with nothing written under a school title is still unexplained. Each line of a paragraph with line breaks counts as a paragraph, and a merged row names a day if it begins with one.
- Words under a school column heading are an activity, whatever else the heading says. A row with text there and in the workshop's column, or merged over both, is left for the master even if a title or a side cell makes it school, unless the workshop's text is a school mark. The heading still holds where its table goes on without headings.
- Hours in the school's column of hours mark their own row only. A row with hours in both columns has no mark. Hours that are merged over both are left for the master.
- A school title holds for every part that continues its table with no text between them. A table with its own headings needs its own title. A table with no text at all isn't text between them. A table whose days run across has no part with only activities.
- In a table with a heading for its days, a row that names a day is never a row of headings.
- Two rows of headings both head a column, unless the lower writes one of the upper's out again. Then the upper only heads the columns that the lower leaves empty.
- Hours that are given once for several rows are school only if all the rows with an activity are. If just some are marked, what would go to a skill is left for the master.
- A table inside another is for the day that its row names, or the row above if its own has no text. A school mark just above it in its cell, or at the end of another cell of that row, is its title.
- Totals are never counted, and one that doesn't add up is noted. A day's total only stands in if it's in a column of totals and the day has no other hours. A row "Summe 8" never does, since it may be the week's, and such a day is unexplained. A day's last number is a total if it has no activity and is the sum of several rows above it, of that day or of the week. The day's own total may stand just before that one. A number under a day that has no hours is that day's hours, so a week's unnamed total of up to 24 hours goes to a last day that has none.
- A total is named by a word such as Summe, Gesamt, Zusammen or Wochenstunden, in any column, or by just "Stunden" or "Arbeitszeit" in place of the day. In place of the activity, those two count as no activity.
- A bare number is in the unit that its column's heading names. If that names none, it's hours, unless a column of time beside it counts minutes. Under a heading for times of day, such as Uhrzeit or Arbeitsbeginn, "7" and "7:00" are unclear, but "7:00–9:00" and "2 Std." count.
- Unclear hours are noted and not counted. That includes more than 24 for one activity on one day, and 7.15, 7.30 or 7.45, which may be decimals or minutes. Other decimals are rounded to the minute.
- Whatever looks like a time, such as "acht" or "ca. 2-3 h", is noted even under no day, in the wrong column or in a table whose columns are unclear. Other words there, such as a signature, aren't. Nor is a job number, which is only digits, dashes and slashes under a heading for jobs.
- Hours whose day is unclear still count, but explain no day.
- A ditto stands for the whole activity of the nearest earlier entry in its file that has words and isn't a ditto, even one with no hours. Words need a letter, so an activity "4711" is passed over. "Dienstag: dito" with no activity is a ditto, but "so" isn't.
- In the workshop's column, beside one of school, a ditto also passes over entries that are only in a column of school, even in an earlier table. It repeats all of a row that fills both, but is left for the master if the school's words match a skill.
- A ditto has its own row's marks, and one with no hours heads the lines below it as its words would. A file with dittos says the same as one that writes them out, unless one is left for the master as possible school or leave.
- A ditto that repeats a topic of school, but has no mark of its own, is left for the master, as `"` on Tuesday is below "Montag (Berufsschule) | Zinken". So it is whenever a mark, a side cell or a heading of the entry that it repeats speaks of school, and so are the dittos after it, until the report names the workshop.
- So is a ditto that passes over an entry with no words that speaks of school or leave. Text that speaks of either never names the workshop, and other text in a column that spoke of leave only ends the doubt about leave.
- A ditto mark in a side cell reads as the nearest other text above it in its column, unless that names a total. It doesn't reach into a table with other headings.
- A note that quotes a whole row quotes its ditto as written. The entries of a table inside another come after all of the outer table's.
- Two weeks are nearly identical if they share 80% of their words, leaving out numbers, school and leave. Each is shown with its closest earlier week. A copied entry is one of eight words or more that's word for word in another week. Lines whose day gives its hours once are one entry, which is only copied if all of it is. Weeks are never compared with another apprentice's.
- The nearest style that says whether text is shown decides, so a span can be shown in a hidden paragraph, but not in a hidden section. A text box is hidden with the text that it's anchored in.
- A `decide` line covers the counted entries that have time, exactly its days and exactly its words, except those that are school or leave. Their time goes to its parts if those add up to exactly that, and otherwise nothing moves. Decided entries explain their days, and are compared for copies as if undecided.
- An entry with no hours, unclear hours or zero hours has no time. No decision names it, even if it's school or leave, and `--to-decide` leaves it out.
- `--to-decide` still prints a line for entries whose decision no longer adds up. It has to replace the old line, since beside it, it's a second line for the same entries.
- A decision's week and days are written exactly as the sheet prints them, so `2026-W5` and `Tue+Mon` are mistakes. Its words are compared with the activity as the sheet prints it.
- A part `school` or `leave` may be in any case. If a skill has that name too, the word in lower case never means the skill.
- A `keep` line makes its file count for its week, before anything is decided. The week's other files are listed, without their notes, even if they have the same entries. If several files of one week are kept, the week is read as if none were.
- A kept file's path is compared as names are, but a file with exactly that spelling comes first. A path that still fits several files names none.
- A line that begins with `decide` or `keep` and has a colon is a decision even if it's indented. A list only goes on below a decision if it ended in a comma above it.
- Mistakes in the plan's other lines are reported before those in its decisions.
- Comments, footnotes and deleted text aren't read. A file is refused if it has a DOCTYPE, is nested about a thousand deep, has more than 100 cells in a row, or repeats cells to more than a million characters.
- Subfolders are read, and links aren't. Hidden files are passed over, as are any but .fodt, .odt, .doc, .docx and .rtf. The last four are listed as not read.
- The reports are read as German, and the sheets are in English.
