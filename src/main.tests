// These tests run the real main, and the real Python, on a simulated machine.
import file_details
import server/scenarios { CommandResult, run_command, start_command, write_file }
import ./samples { fodt, plan_text, xml_table }

// A report whose one row is for the whole week.
fn report_for(week: Int, activity: Str) -> Text {
  fodt(
    "<text:h>KW {week}/2026</text:h>{xml_table(["Tag|Tätigkeit|Stunden", "Mo-Fr|{activity}|40"])}"
  )
}

fn with_books(scene: fn()) {
  scenarios.run(main, autostart: false, () => {
    write_file("plan", "{plan_text}\napprentice Jörg: 12.10.2026 to 31.7.2029")
    write_file("books/Anna/1.fodt", report_for(41, "Zinken"))
    write_file("books/Anna/Herbst/2.FODT", report_for(42, "Haustürlackierung"))
    scene()
  })
}

const command = "plan books --as-of 2026-10-19"

test "each apprentice gets a sheet, even one who has handed in nothing" with scenarios {
  with_books(() => {
    result = run_command(command)
    expect result.exit_code == 0 and result.stderr == ""
    (anna, some(joerg)) = result.stdout.cut_text("\n\nJörg\n") else panic("there are two sheets")
    expect anna.contains("Joints           40:00") and anna.contains("Surfaces         40:00")
    expect anna.contains("Missing weeks: none")
    expect joerg.contains("Missing weeks\n  2026-W42  from 2026-10-12\n\n")
  })
}

test "one apprentice can be chosen, however the folder spells the name" with scenarios {
  with_books(() => {
    write_file("books/jo\u{308}rg/1.fodt", report_for(42, "Urlaub"))
    result = run_command("{command} --apprentice JÖRG")
    expect result.exit_code == 0
      and result.stdout.starts_with("Jörg\n")
      and not result.stdout.contains("Anna")
    expect result.stdout.contains("1 week counted")
  })
}

test "a second file for a week never adds hours" with scenarios {
  with_books(() => {
    before = run_command(command).stdout.cut_text("Skills not").0 + ""
    write_file("books/Anna/Kopie.fodt", report_for(41, "Zinken"))
    expect run_command(command).stdout.starts_with(before)
    write_file("books/Anna/neu.fodt", report_for(41, "Zapfen"))
    sheet = run_command(command).stdout
    expect sheet.contains("Total            40:00") and sheet.count("files that differ") == 3
  })
}

test "what can't be read is named, and the rest is still reviewed" with scenarios {
  with_books(() => {
    for name in [
      "Anna/3.fodt", "Anna/4.odt", "Anna/foto.jpg", "Anna/.~lock.1.fodt", "Ben/1.fodt", "5.fodt",
    ] {
      write_file("books/{name}", "<html/>")
    }

    result = run_command(command)
    expect result.exit_code == 1 and result.stdout.contains("2 weeks counted")
    expect result.stdout.contains("Anna/3.fodt  it isn't a flat OpenDocument text")
    expect result.stderr == """
      record-book: Anna/3.fodt wasn't read: it isn't a flat OpenDocument text
      record-book: Anna/4.odt wasn't read: it has to be saved as Flat XML (.fodt)
      record-book: 5.fodt wasn't read: it isn't the folder of an apprentice in the plan
      record-book: Ben wasn't read: it isn't the folder of an apprentice in the plan

      """
  })
}

test "a file or a folder that can't be opened is named, and its week is missing" with scenarios {
  with_books(() => {
    name = each("Anna/Herbst", "Anna/Herbst/2.FODT")
    scenarios.main_host().run_function(() => {
      file_details.chmod(system.any_path("books/{name}"), 0) catch e { panic("{e}") }
    })

    result = run_command(command)
    expect result.exit_code == 1 and result.stderr.starts_with("record-book: {name} wasn't read: ")
    expect result.stdout.contains("1 week counted")
      and result.stdout.contains("Missing weeks\n  2026-W42  from 2026-10-12\n\nUnexplained")
      and result.stdout.contains("Files not counted\n  {name}  ")
  })
}

test "a wrong plan or command line prints no sheet" with scenarios {
  (arguments, message) = each(
    ("nothing books", "nothing: no such file or folder"),
    ("plan nothing", "nothing: no such file or folder"),
    ("wrong books", "wrong:2: expected a colon"),
    ("empty books", "the plan has no apprentice"),
    ("plan books --apprentice Ben", "the plan has no apprentice named Ben"),
  )
  with_books(() => {
    write_file("wrong", "\nurlaub")
    write_file("empty", "")
    expect run_command(arguments)
      == CommandResult { exit_code: 2, stderr: "record-book: {message}\n" }
  })
}

test "without --as-of, the clock gives the day" with scenarios {
  with_books(() => {
    expect run_command("plan books").stdout.contains("as of {time.date(Clock.now())}.")
  })
}

test "a reader that goes away ends the tool with 141" with scenarios {
  with_books(() => {
    process = start_command(command)
    process.close_output()
    expect process.wait_for_exit(1m) == 141
  })
}

test "--to-decide prints lines that apply once they're filled in" with scenarios {
  with_books(() => {
    expect run_command("{command} --to-decide") == CommandResult {}
    write_file("books/Anna/1.fodt", report_for(41, "gefegt"))
    write_file("books/Jörg/1.fodt", report_for(42, "Zinken lackiert"))
    anna = `decide Anna, 2026-W41 Mon+Tue+Wed+Thu+Fri, "gefegt": ? 40:00` + "\n"
    joerg = `decide Jörg, 2026-W42 Mon+Tue+Wed+Thu+Fri, "Zinken lackiert": ? 40:00` + "\n"
    expect run_command("{command} --to-decide") == CommandResult { stdout: anna + joerg }
    expect run_command("{command} --to-decide --apprentice jörg").stdout == joerg

    answers = (anna + joerg).replace("?", "Fitting")
    write_file("plan", "{answers}{plan_text}\napprentice Jörg: 12.10.2026 to 31.7.2029")
    expect run_command("{command} --to-decide") == CommandResult {}
    expect run_command(command).stdout.count("Fitting          40:00") == 2
  })
}

test "--to-decide still names what can't be read" with scenarios {
  with_books(() => {
    write_file("books/Anna/3.odt", "")
    expect run_command("{command} --to-decide") == CommandResult {
      exit_code: 1,
      stderr: "record-book: Anna/3.odt wasn't read: it has to be saved as Flat XML (.fodt)\n",
    }
  })
}

test "a line that doesn't apply is only on its own sheet, and isn't a failure" with scenarios {
  with_books(() => {
    write_file("books/Anna/Herbst/neu.fodt", report_for(42, "Urlaub"))
    write_file(
      "plan",
      """
        keep Jörg: Herbst/neu.fodt
        keep Anna: Herbst/neu.fodt
        decide Jörg, 2026-W41 Mon+Tue+Wed+Thu+Fri, "Zinken": school 40:00
        apprentice Jörg: 12.10.2026 to 31.7.2029
        {plan_text}
        """,
    )
    result = run_command(command)
    expect result.exit_code == 0 and result.stderr == ""
    (joerg, some(anna)) = result.stdout.cut_text("\n\nAnna\n") else panic("there are two sheets")
    expect joerg.ends_with("  line 1  no such file can count\n  line 3  no such entry counts\n")
    expect anna.contains("Joints           40:00") and anna.contains("Leave            40:00")
    expect anna.ends_with("  Anna/Herbst/2.FODT  you kept another file for 2026-W42\n")
  })
}
