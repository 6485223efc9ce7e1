// record-book [--as-of DATE] [--apprentice NAME] [--to-decide] PLAN BOOKS
//
// Reads the training plan and the apprentices' weekly reports, and prints a sheet for each
// apprentice.
import cli
import io
import system
import time { Date }
import zone
import ./plan { Apprentice, Plan }
import ./review { Review }
import ./sheet
import ./shelf

// Reviews apprentices' weekly reports against the training plan.
data Options {
  plan: cli.File,     // the training plan
  books: cli.File,    // a folder with a folder of .fodt reports for each apprentice
  as_of: Date?,       // review as on this day (YYYY-MM-DD), and not today
  apprentice: Text?,  // print only this apprentice's sheet
  to_decide: Bool,    // print a line to fill in for all that's unclassified, and no sheets
}

Options is cli.Cli {
  plan as "PLAN",
  books as "BOOKS",
  as_of as "--as-of DATE",
  apprentice as "--apprentice NAME",
  to_decide as "--to-decide"
}

type Failure { exit_code: u8 = 2, message: Text }

fn read_plan(file: cli.File) -> Plan {
  text = io.read_text(file.path()) catch e { fail Failure { message: e.unquoted() } }
  plan.parse(text) catch e {
    fail Failure { message: "{file.text()}:{e.line_number}: {e.message}" }
  }
}

fn local_date() -> Date {
  here = zone.local(system.time_zone()) catch _ {
    fail Failure { message: "the time zone is unknown, so give the date with --as-of" }
  }

  here.to_local(Clock.now()).date
}

fn chosen(apprentices: [Apprentice], name: Text?) -> List<Apprentice> {
  found =
    apprentices.filter(apprentice => plan.is_same_name(apprentice.name, name else apprentice.name))
  if not found.is_empty() { return found }
  fail Failure { message: "the plan has no apprentice{name.map(text => " named {text}") else ""}" }
}

fn complain(exit_code: u8, message: Str) -> u8 {
  io.report(exit_code, "record-book: {system.unquoted_line(message)}")
}

fn run(options: Options) -> u8 {
  training_plan = read_plan(options.plan)
  apprentices = chosen(training_plan.apprentices, options.apprentice)
  today = options.as_of else local_date()
  books = shelf.read(options.books.path(), training_plan, apprentices) catch e {
    fail Failure { message: e.unquoted() }
  }

  texts = List.filled_by(apprentices.size, at => {
    found = Review.of(training_plan, apprentices[at], books.folders[at], today)
    if options.to_decide { sheet.to_decide(found) } else { sheet.of(training_plan, found) }
  })

  io.with_stdout(print => print(texts.join(if options.to_decide { "" } else { "\n\n" }))) catch e {
    fail Failure { exit_code: 3, message: "the output is incomplete: {e.text()}" }
  }

  var unread = books.folders.flat_map(folder => folder.unread), exit_code = u8(0)
  if options.apprentice is none { unread.extend(books.strays) }
  for file in unread {
    exit_code = complain(1, "{file.name} wasn't read: {file.reason}")
  }

  exit_code
}

fn main() -> u8 {
  options = cli.read<Options>("record-book") catch e { return cli.report(e) }
  run(options) catch failure { complain(failure.exit_code, failure.message) }
}
