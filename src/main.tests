// These tests run the real main, and the real Python, on a simulated machine.
import file_details
import server/scenarios { CommandResult, run_command, start_command, write_file }
import ./readings { summary }
import ./samples { fodt, sample_plan_text, shop_plan_text, xml_field, xml_table }

fn paragraph(xml: Str) -> Text { "<text:p>{xml}</text:p>" }

fn table_of(rows: [Str]) -> Text { xml_table(["Tag|Tätigkeit|Stunden"] + rows) }

// A report whose one row is for the whole week.
fn report_for(week: Int, activity: Str) -> Text {
  fodt(
    "<text:h>KW {week}/2026</text:h>{xml_table(["Tag|Tätigkeit|Stunden", "Mo-Fr|{activity}|40"])}"
  )
}

fn with_books(scene: fn()) {
  scenarios.run(main, autostart: false, () => {
    write_file("plan", "{sample_plan_text}\napprentice Jörg: 12.10.2026 to 31.7.2029")
    write_file("books/Anna/1.fodt", report_for(41, "Zinken"))
    write_file("books/Anna/Herbst/2.FODT", report_for(42, "Haustürlackierung"))
    scene()
  })
}

const command = "plan books --as-of 2026-10-19"

// Returns what's printed for Anna's reports, from week 41 on, once they're all over.
fn printed_for(bodies: [Text], decisions: Str = "", options: Str = "") -> Text {
  write_file("plan", "{shop_plan_text}\n{decisions}")
  for at, body in bodies {
    write_file("books/Anna/{41 + at}.fodt", fodt("<text:p>KW {41 + at}/2026</text:p>{body}"))
  }

  result = run_command("plan books --as-of 2026-10-{5 + 7 * bodies.size}{options}")
  expect result.exit_code == 0 and result.stderr == ""
  result.stdout
}

// The command line and the folders

test "each apprentice gets a sheet, even one who has handed in nothing" with scenarios {
  with_books(() => {
    result = run_command(command)
    expect result.exit_code == 0 and result.stderr == ""
    (anna, some(joerg)) = result.stdout.cut_text("\n\nJörg\n") else panic("there are two sheets")
    expect anna.contains("Joints           40:00") and anna.contains("Surfaces         40:00")
    expect anna.contains("Missing weeks: none")
    expect joerg.contains("Missing weeks\n  2026-W42  from 2026-10-12\n\n")
  })
}

test "one apprentice can be chosen, however the folder spells the name" with scenarios {
  with_books(() => {
    write_file("books/jo\u{308}rg/1.fodt", report_for(42, "Urlaub"))
    result = run_command("{command} --apprentice JÖRG")
    expect result.exit_code == 0
      and result.stdout.starts_with("Jörg\n")
      and not result.stdout.contains("Anna")
    expect result.stdout.contains("1 week counted")
  })
}

test "what can't be read is named, and the rest is still reviewed" with scenarios {
  with_books(() => {
    for name in [
      "Anna/3.fodt", "Anna/4.odt", "Anna/foto.jpg", "Anna/.~lock.1.fodt", "Ben/1.fodt", "5.fodt",
    ] {
      write_file("books/{name}", "<html/>")
    }

    result = run_command(command)
    expect result.exit_code == 1 and result.stdout.contains("2 weeks counted")
    expect result.stdout.contains("Anna/3.fodt  it isn't a flat OpenDocument text")
    expect result.stderr == """
      record-book: Anna/3.fodt wasn't read: it isn't a flat OpenDocument text
      record-book: Anna/4.odt wasn't read: it has to be saved as Flat XML (.fodt)
      record-book: 5.fodt wasn't read: it isn't the folder of an apprentice in the plan
      record-book: Ben wasn't read: it isn't the folder of an apprentice in the plan

      """
  })
}

test "a file or a folder that can't be opened is named, and its week is missing" with scenarios {
  with_books(() => {
    name = each("Anna/Herbst", "Anna/Herbst/2.FODT")
    scenarios.main_host().run_function(() => {
      file_details.chmod(system.any_path("books/{name}"), 0) catch e { panic("{e}") }
    })

    result = run_command(command)
    expect result.exit_code == 1 and result.stderr.starts_with("record-book: {name} wasn't read: ")
    expect result.stdout.contains("1 week counted")
      and result.stdout.contains("Missing weeks\n  2026-W42  from 2026-10-12\n\nUnexplained")
      and result.stdout.contains("Files not counted\n  {name}  ")
  })
}

test "a wrong plan or command line prints no sheet" with scenarios {
  (arguments, message) = each(
    ("nothing books", "nothing: no such file or folder"),
    ("plan nothing", "nothing: no such file or folder"),
    ("wrong books", "wrong:2: expected a colon"),
    ("empty books", "the plan has no apprentice"),
    ("plan books --apprentice Ben", "the plan has no apprentice named Ben"),
  )
  with_books(() => {
    write_file("wrong", "\nurlaub")
    write_file("empty", "")
    expect run_command(arguments)
      == CommandResult { exit_code: 2, stderr: "record-book: {message}\n" }
  })
}

test "without --as-of, the clock gives the day" with scenarios {
  with_books(() => {
    expect run_command("plan books").stdout.contains("as of {time.date(Clock.now())}.")
  })
}

test "a reader that goes away ends the tool with 141" with scenarios {
  with_books(() => {
    process = start_command(command)
    process.close_output()
    expect process.wait_for_exit(1m) == 141
  })
}

// Weeks and their files

test "a second file for a week never adds hours" with scenarios {
  with_books(() => {
    before = run_command(command).stdout.cut_text("Skills not").0 + ""
    write_file("books/Anna/Kopie.fodt", report_for(41, "Zinken"))
    expect run_command(command).stdout.starts_with(before)
    write_file("books/Anna/neu.fodt", report_for(41, "Zapfen"))
    sheet = run_command(command).stdout
    expect sheet.contains("Total            40:00") and sheet.count("files that differ") == 3
  })
}

test "a twin in another layout counts once, and a file of two weeks isn't read" with scenarios {
  twin = xml_table(["Std.|Tätigkeiten|Wochentag", "40:00|Zinken|Montag bis Freitag"])
  scenarios.run(main, autostart: false, () => {
    write_file("plan", "{shop_plan_text}\napprentice Ben: 5.10.2026 to 31.7.2029")
    write_file("books/Anna/a.fodt", report_for(41, "Zinken"))
    write_file("books/Anna/b.fodt", fodt(paragraph("Woche ab 5.10.2026") + twin))
    write_file("books/Anna/c.odt", "PK")
    write_file("books/Anna/foto.jpg", "x")
    write_file(
      "books/Ben/a.fodt",
      fodt(paragraph("KW 41/2026") + table_of(["12.10.2026|Montage|8"])),
    )
    result = run_command("plan books --as-of 2026-10-12")
    expect result.exit_code == 1 and result.stderr.contains("Ben/a.fodt")
    (anna, some(ben)) = result.stdout.cut_text("\n\nBen\n") else panic("there are two sheets")
    expect summary(anna) == [
      "Verbindungen 40:00",
      "Total 40:00",
      "Anna/b.fodt another file says the same for 2026-W41",
      "Anna/c.odt it has to be saved as Flat XML (.fodt)",
    ]
    expect ben.contains("0 weeks counted") and ben.contains("\n  2026-W41  from 2026-10-05\n")
    expect ben.ends_with("\n  Ben/a.fodt  it names both 2026-W41 and 2026-W42\n")
  })
}

test "closed days, a week that has just begun and one that hasn't" with scenarios {
  files: List<(Text, Text)> = [
    ("a", xml_table(["Datum|Tätigkeit|Stunden", "21.12.2026|Zinken|8", "22.12.2026|Zinken|8"])),
    ("b", paragraph("Woche vom 4.1. bis 8.1.2027") + table_of(["Mo-Fr|Tür lackiert|40"])),
    ("c", paragraph("KW 2/2027") + table_of(["Mo|Montage|8"])),
    ("d", paragraph("KW 3/2027") + table_of(["Mo|Zinken|8"])),
  ]
  scenarios.run(main, autostart: false, () => {
    write_file(
      "plan",
      shop_plan_text.replace("5.10.", "14.12.") + "\nclosed: 24.12.2026 to 1.1.2027",
    )
    for (name, body) in files { write_file("books/Anna/{name}.fodt", fodt(body)) }
    expected = """
      Anna
      ====
      Training from 2026-12-14 to 2029-07-31. 3 weeks counted as of 2027-01-13.

      Hours
        Skill         Recorded  Planned  Still to teach
        Verbindungen     16:00   300:00          284:00
        Oberflächen      40:00   240:00          200:00
        Montage           8:00   400:00          392:00
        School            0:00
        Leave             0:00
        Unclassified      0:00
        Total            64:00

      Skills not taught at all yet: none

      Missing weeks
        2026-W51  from 2026-12-14

      Unexplained days
        Wed 2026-12-23  nothing recorded

      Nearly identical weeks: none

      Files not counted
        Anna/d.fodt  2027-W03 is outside the training so far

      """
    expect run_command("plan books --as-of 2027-01-13") == CommandResult { stdout: expected }
  })
}

test "a copy is found though its days, its hours and its numbers differ" with scenarios {
  long = "Zinken für die vier Schubkästen angerissen und sauber gesägt"
  weeks = [
    table_of(["Mo|{long}|8", "Di-Mi|3 Türen lackiert|16", "Do-Fr|Montage|16"]),
    table_of(["Mo-Fr|Berufsschule|40"]),
    table_of([
      "Mo-Di|5 Türen lackiert|16",
      "Mi|Berufsschule|8",
      "Do|{long}|7",
      "Fr|Küchenmontage Holm|9",
    ]),
  ]
  scenarios.run(main, autostart: false, () => {
    expect summary(printed_for(weeks)) == [
      "Verbindungen 15:00",
      "Oberflächen 32:00",
      "Montage 25:00",
      "School 48:00",
      "Total 120:00",
      "2026-W43 shares 88% of its words with 2026-W41",
      "\"{long}\" in 2026-W41, 2026-W43",
    ]
  })
}

// Decisions

test "--to-decide prints lines that apply once they're filled in" with scenarios {
  with_books(() => {
    expect run_command("{command} --to-decide") == CommandResult {}
    write_file("books/Anna/1.fodt", report_for(41, "gefegt"))
    write_file("books/Jörg/1.fodt", report_for(42, "Zinken lackiert"))
    anna = `decide Anna, 2026-W41 Mon+Tue+Wed+Thu+Fri, "gefegt": ? 40:00` + "\n"
    joerg = `decide Jörg, 2026-W42 Mon+Tue+Wed+Thu+Fri, "Zinken lackiert": ? 40:00` + "\n"
    expect run_command("{command} --to-decide") == CommandResult { stdout: anna + joerg }
    expect run_command("{command} --to-decide --apprentice jörg").stdout == joerg

    answers = (anna + joerg).replace("?", "Fitting")
    write_file("plan", "{answers}{sample_plan_text}\napprentice Jörg: 12.10.2026 to 31.7.2029")
    expect run_command("{command} --to-decide") == CommandResult {}
    expect run_command(command).stdout.count("Fitting          40:00") == 2
  })
}

test "--to-decide still names what can't be read" with scenarios {
  with_books(() => {
    write_file("books/Anna/3.odt", "")
    expect run_command("{command} --to-decide") == CommandResult {
      exit_code: 1,
      stderr: "record-book: Anna/3.odt wasn't read: it has to be saved as Flat XML (.fodt)\n",
    }
  })
}

test "a line that doesn't apply is only on its own sheet, and isn't a failure" with scenarios {
  with_books(() => {
    write_file("books/Anna/Herbst/neu.fodt", report_for(42, "Urlaub"))
    write_file(
      "plan",
      """
        keep Jörg: Herbst/neu.fodt
        keep Anna: Herbst/neu.fodt
        decide Jörg, 2026-W41 Mon+Tue+Wed+Thu+Fri, "Zinken": school 40:00
        apprentice Jörg: 12.10.2026 to 31.7.2029
        {sample_plan_text}
        """,
    )
    result = run_command(command)
    expect result.exit_code == 0 and result.stderr == ""
    (joerg, some(anna)) = result.stdout.cut_text("\n\nAnna\n") else panic("there are two sheets")
    expect joerg.ends_with("  line 1  no such file can count\n  line 3  no such entry counts\n")
    expect anna.contains("Joints           40:00") and anna.contains("Leave            40:00")
    expect anna.ends_with("  Anna/Herbst/2.FODT  you kept another file for 2026-W42\n")
  })
}

// Layouts

test "days across, compound words and hours in each notation" with scenarios {
  week = xml_table([
    "|Mo|Di|Mi|Do|Fr",
    "Tätigkeit|Schwalbenschwanzzinken|Haustürlackierung|Montage im Krankenhaus|Erholungsurlaub|"
      + "Grundschule: Hölzer sortiert",
    "Stunden|7½ Std.|7:00–14:15|7 h 45 min|8|270 min",
  ])
  scenarios.run(main, autostart: false, () => {
    expect summary(printed_for([week])) == [
      "Verbindungen 7:30",
      "Oberflächen 7:15",
      "Montage 7:45",
      "Leave 8:00",
      "Unclassified 4:30",
      "Total 35:00",
      "4:30 2026-W41 Fri Grundschule: Hölzer sortiert",
    ]
  })
}

// Merges the first cell that has just `text` over two rows or columns.
fn spanning(xml: Str, text: Str, direction: Str) -> Text {
  (before, after) = xml.cut_text("<table:table-cell>{paragraph(text)}")
  attribute = "table:number-{direction}-spanned='2'"
  "{before}<table:table-cell {attribute}>{paragraph(text)}{after else panic("it has that cell")}"
}

test "a form with merged cells gets each kind of note" with scenarios {
  var form = xml_table([
    "Tag|Ausgeführte Arbeiten|Stunden|^",
    "^|^|Einzel|Gesamt",
    "Montag|Zinken|3|8",
    "^|Tür lackiert|5|^",
    "Dienstag|Montage|6|8",
    "Mitwoch|Montage|7|7",
    "Donnerstag|Zinken|7.30|",
    "Freitag|Tür lackiert||6",
  ]).replace("<table:table-cell>{paragraph("^")}</table:table-cell>", "<table:covered-table-cell/>")
  for text in ["Tag", "Ausgeführte Arbeiten", "Montag", "8"] { form = spanning(form, text, "rows") }
  week = spanning(form, "Stunden", "columns") + xml_table(["Nachtrag|2"])
  scenarios.run(main, autostart: false, () => {
    expect summary(printed_for([week])) == [
      "Verbindungen 3:00",
      "Oberflächen 11:00",
      "Montage 13:00",
      "Total 27:00",
      "Wed 2026-10-07 nothing recorded",
      "Thu 2026-10-08 no hours",
      "2026-W41 Thu Zinken",
      `Anna/41.fodt the total "8" at "Dienstag" isn't the sum of the hours above it`,
      `Anna/41.fodt it's unclear which day "Mitwoch Montage 7 7" is for`,
      `Anna/41.fodt the hours "7.30" for "Zinken" are unclear, and aren't counted`,
      `Anna/41.fodt "Nachtrag 2" isn't counted, as its columns are unclear`,
    ]
  })
}

test "a form's fields are read in their place, and their prompts aren't" with scenarios {
  prompts = ["Betrieb oder Berufsschule", "Tätigkeit oder Urlaub", "0:00"].map(
    text => paragraph(xml_field(text, is_prompt: true))
  )
  rows: List<Text> = [
    "Tag|Tätigkeit|Stunden|Lernort",
    "Mo|Zinken|4|",
    "|{paragraph(xml_field("Tür lackiert"))}|{paragraph(xml_field("4"))}|",
    "Di|Zinken|8|{paragraph(xml_field("Berufsschule"))}",
    "Mi|Tür {xml_field("lackiert")} und geölt|{paragraph(xml_field("7") + ",5")}|",
    "Do|Montage|8|{prompts[0]}",
    "Fr|{prompts[1]}|{prompts[2]}|",
  ]
  scenarios.run(main, autostart: false, () => {
    write_file("plan", shop_plan_text)
    write_file("books/Anna/1.fodt", fodt(paragraph("KW {xml_field("41/2026")}") + xml_table(rows)))
    expect summary(run_command("plan books --as-of 2026-10-12").stdout) == [
      "Verbindungen 4:00",
      "Oberflächen 11:30",
      "Montage 8:00",
      "School 8:00",
      "Total 31:30",
      "Fri 2026-10-09 nothing recorded",
    ]
  })
}

fn day_table(rows: [Str]) -> Text { xml_table(["Tätigkeit|Stunden"] + rows) }

test "a table in each day's row has that day, and not the master's date" with scenarios {
  week = xml_table([
    "Geprüft am|Datum|Tätigkeit",
    "9.10.|5.10.|{day_table(["Zinken|3", "Tür lackiert|5"])}",
    "9.10.|6.10.|{paragraph("Berufsschule")}{day_table(["Lackarten|7"])}",
    "9.10.|7.10.|{day_table(["Montage|8"])}",
    "9.10.|8.10.|{day_table(["Zinken|6"])}",
  ])
  scenarios.run(main, autostart: false, () => {
    expect summary(printed_for([week])) == [
      "Verbindungen 9:00",
      "Oberflächen 5:00",
      "Montage 8:00",
      "School 7:00",
      "Total 29:00",
      "Fri 2026-10-09 nothing recorded",
    ]
  })
}

test "hours with no words below the master's own date are listed as Geprüft" with scenarios {
  (above, name) = each(
    (xml_table(["Geprüft|Datum|Tätigkeit", "9.10.||{day_table(["|8"])}"]), "Geprüft"),
    (xml_table(["Geprüft|von", "9.10.|Holm"]) + day_table(["|8"]), "Geprüft 9.10. Holm"),
  )
  scenarios.run(main, autostart: false, () => {
    expect summary(printed_for([above])).has("8:00 2026-W41 {name}")
  })
}

test "a day is unexplained though all the rest of the form names it" with scenarios {
  parts = [
    xml_table(["Name|Anna", "Berufsschule|Freitag"]),
    xml_table([
      "Datum|Tätigkeit|Stunden|Geprüft am",
      "5.10.|Zinken|8|9.10.",
      "6.10.|Tür lackiert|8|9.10.",
      "7.10.|Montage|7|9.10.",
    ]),
    paragraph("Donnerstag: Urlaub"),
    paragraph("Freitag nächster Woche habe ich Urlaub."),
    xml_table(["9.10.2026|Auszubildende|Ausbilder|Berufsschule"]),
  ]
  scenarios.run(main, autostart: false, () => {
    expect summary(printed_for([parts.join("")])) == [
      "Verbindungen 8:00",
      "Oberflächen 8:00",
      "Montage 7:00",
      "Total 23:00",
      "Fri 2026-10-09 nothing recorded",
    ]
  })
}

// School

test "a week under a school heading is school, with no heading for its days" with scenarios {
  week = xml_table([
    "|Berufsschule|Stunden", "Mo|Zinken|8", "Di|Lackarten|8", "Mi|krank|8", "Do|Montageplanung|8",
    "Fr|Mathe|6",
  ])
  scenarios.run(main, autostart: false, () => {
    expect summary(printed_for([week])) == ["School 30:00", "Leave 8:00", "Total 38:00"]
  })
}

test "columns of school and of its hours are school" with scenarios {
  first = xml_table([
    "Tag|Tätigkeit|Betrieb (Std.)|Schule (Std.)",
    "Mo|Zinken||8",
    `Di|"|7|`,
    "Mi|Tür lackiert|4|-",
    "|Lackarten|-|3",
    "Do-Fr|Montage|14|",
  ])
  second = xml_table(["Tag|Berufsschule|Aufwand", "Mo|Holzarten|8", "Di|Zinken|7"])
    + xml_table(["Mi|Lackaufbau|6"])
    + table_of(["Do-Fr|Fenster lackiert|15"])
  scenarios.run(main, autostart: false, () => {
    expect summary(printed_for([first, second]))
      == ["Verbindungen 7:00", "Oberflächen 19:00", "Montage 14:00", "School 32:00", "Total 72:00"]
  })
}

// Dittos

test "a ditto's hours go where the words above it do, and explain its day" with scenarios {
  week = table_of([
    "Montag|Zinken|8",
    `Dienstag|"|8`,
    `Mittwoch|- " -|7,5`,
    "Donnerstag|Tür lackiert|8",
    "Freitag|\u{3003}|5",
  ])
  scenarios.run(main, autostart: false, () => {
    expect printed_for([week]) == """
      Anna
      ====
      Training from 2026-10-05 to 2029-07-31. 1 week counted as of 2026-10-12.

      Hours
        Skill         Recorded  Planned  Still to teach
        Verbindungen     23:30   300:00          276:30
        Oberflächen      13:00   240:00          227:00
        Montage           0:00   400:00          400:00
        School            0:00
        Leave             0:00
        Unclassified      0:00
        Total            36:30

      Skills not taught at all yet
        Montage

      Missing weeks: none

      Unexplained days: none

      Nearly identical weeks: none

      """
  })
}

test "a ditto repeats the nearest entry, even in an earlier table" with scenarios {
  first = table_of([
    "Montag|Zinken|5", "|Tür lackiert|3", "Dienstag|Dito.|8", "Mittwoch|s.o.|2", "|Montage|6",
  ])
  second = table_of(["Donnerstag|siehe oben|8", "Freitag|DTO|4"])
  scenarios.run(main, autostart: false, () => {
    expect printed_for(["{first}<text:p>Seite 2</text:p>{second}"]) == """
      Anna
      ====
      Training from 2026-10-05 to 2029-07-31. 1 week counted as of 2026-10-12.

      Hours
        Skill         Recorded  Planned  Still to teach
        Verbindungen      5:00   300:00          295:00
        Oberflächen      13:00   240:00          227:00
        Montage          18:00   400:00          382:00
        School            0:00
        Leave             0:00
        Unclassified      0:00
        Total            36:00

      Skills not taught at all yet: none

      Missing weeks: none

      Unexplained days: none

      Nearly identical weeks: none

      """
  })
}

test "a ditto never reaches into another file, and has no more words" with scenarios {
  first = table_of(["Mo-Fr|Montage|40"])
  second = table_of([
    "Montag|dito|8",
    "Dienstag|dito|8",
    "Mittwoch|Zinken|8",
    "Donnerstag|„|8",
    "Freitag|dito lackiert|8",
  ])
  scenarios.run(main, autostart: false, () => {
    expect printed_for([first, second]) == """
      Anna
      ====
      Training from 2026-10-05 to 2029-07-31. 2 weeks counted as of 2026-10-19.

      Hours
        Skill         Recorded  Planned  Still to teach
        Verbindungen     16:00   300:00          284:00
        Oberflächen       8:00   240:00          232:00
        Montage          40:00   400:00          360:00
        School            0:00
        Leave             0:00
        Unclassified     16:00
        Total            80:00

      Skills not taught at all yet: none

      Missing weeks: none

      Unexplained days: none

      Nearly identical weeks: none

      Unclassified: no phrase matches
        16:00  2026-W42 Mon and 1 more  dito

      """
  })
}

fn unclassified_week() -> Text {
  table_of([
    "Montag|<text:p>Zinken</text:p><text:p>Tür lackiert</text:p>|8",
    "Dienstag|”|7",
    "Mittwoch|Holz gestapelt|8",
    "Donnerstag|wie oben|6",
    "Freitag|Montage|5",
  ])
}

test "a ditto is listed with the whole activity that it repeats" with scenarios {
  scenarios.run(main, autostart: false, () => {
    expect printed_for([unclassified_week()]) == """
      Anna
      ====
      Training from 2026-10-05 to 2029-07-31. 1 week counted as of 2026-10-12.

      Hours
        Skill         Recorded  Planned  Still to teach
        Verbindungen      0:00   300:00          300:00
        Oberflächen       0:00   240:00          240:00
        Montage           5:00   400:00          395:00
        School            0:00
        Leave             0:00
        Unclassified     29:00
        Total            34:00

      Skills not taught at all yet
        Verbindungen
        Oberflächen

      Missing weeks: none

      Unexplained days: none

      Nearly identical weeks: none

      Unclassified: for you to decide
        15:00  2026-W41 Mon and 1 more  Zinken; Tür lackiert [Verbindungen or Oberflächen]

      Unclassified: no phrase matches
        14:00  2026-W41 Wed and 1 more  Holz gestapelt

      """
  })
}

test "--to-decide and a decision have a ditto's repeated words" with scenarios {
  decisions = """
    decide Anna, 2026-W41 Tue, "Zinken; Tür lackiert": Verbindungen 4:00 + Oberflächen 3:00
    """
  scenarios.run(main, autostart: false, () => {
    expect printed_for([unclassified_week()], decisions, " --to-decide") == """
      decide Anna, 2026-W41 Mon, "Zinken; Tür lackiert": ? 8:00
      decide Anna, 2026-W41 Wed, "Holz gestapelt": ? 8:00
      decide Anna, 2026-W41 Thu, "Holz gestapelt": ? 6:00

      """
  })
}

test "a decision can't name a ditto by its mark" with scenarios {
  week = table_of([
    "Montag|Zinken|8", "Dienstag||3", "Mittwoch|s. o.|8", "Donnerstag|“|", "Freitag|dito|6",
  ])
  decisions = """
    decide Anna, 2026-W41 Tue, "": Montage 3:00
    decide Anna, 2026-W41 Fri, "dito": Montage 6:00
    """
  scenarios.run(main, autostart: false, () => {
    expect printed_for([week], decisions) == """
      Anna
      ====
      Training from 2026-10-05 to 2029-07-31. 1 week counted as of 2026-10-12.

      Hours
        Skill         Recorded  Planned  Still to teach
        Verbindungen     22:00   300:00          278:00
        Oberflächen       0:00   240:00          240:00
        Montage           3:00   400:00          397:00
        School            0:00
        Leave             0:00
        Unclassified      0:00
        Total            25:00

      Skills not taught at all yet
        Oberflächen

      Missing weeks: none

      Unexplained days
        Thu 2026-10-08  no hours

      Nearly identical weeks: none

      Activities without hours
        2026-W41 Thu  Zinken

      Decisions not applied
        line 8  no such entry counts

      """
  })
}

test "dittos turn neither leave nor a topic of school into work" with scenarios {
  first = xml_table([
    "Tag|Ort|Tätigkeit|Stunden",
    "Mo||Zinken|8",
    "Di|Urlaub||8",
    `Mi||"|8`,
    `Do|Werkstatt|"|7`,
    "Fr||Montage|6",
  ])
  second = xml_table([
    "Tag|Betrieb|Berufsschule|Stunden",
    "Mo|Tür lackiert und geölt||8",
    "Di||Zinken|8",
    `Mi|"||8`,
    "Do||Mathe|8",
    "Fr|dito||6",
  ])
  scenarios.run(main, autostart: false, () => {
    expect summary(printed_for([first, second])) == [
      "Verbindungen 15:00",
      "Oberflächen 22:00",
      "Montage 6:00",
      "School 16:00",
      "Leave 8:00",
      "Unclassified 8:00",
      "Total 75:00",
      "8:00 2026-W41 Wed Zinken [Verbindungen or leave]",
    ]
  })
}

test "a ditto that may be school is left for the master" with scenarios {
  first = table_of([
    "Montag (Berufsschule)|Zinken|8",
    `Dienstag|"|7`,
    "Mittwoch|dito|6",
    `Donnerstag (Betrieb)|"|5`,
    `Freitag|"|4`,
  ])
  second = xml_table([
    "Tag|Betrieb|Berufsschule|Stunden",
    "Mo|Montage|Mathe|8",
    `Di|"||7`,
    "Mi|gefegt|Lackarten|6",
    `Do|"||3`,
    "Fr|Tür lackiert||4",
  ])
  scenarios.run(main, autostart: false, () => {
    expect summary(printed_for([first, second])) == [
      "Verbindungen 9:00",
      "Oberflächen 4:00",
      "Montage 7:00",
      "School 8:00",
      "Unclassified 30:00",
      "Total 58:00",
      "13:00 2026-W41 Tue and 1 more Zinken [Verbindungen or school]",
      "9:00 2026-W42 Wed and 1 more gefegt; Lackarten [Oberflächen or school]",
      "8:00 2026-W42 Mon Montage; Mathe [Montage or school]",
    ]
  })
}
