// Reads the folder of record books, which has a folder for each apprentice.
import io
import ./book { File }
import ./document { Documents, Unreadable }
import ./plan { Apprentice, Plan }
import ./report { Report }
import ./review { Folder, Unread }

// `folders` are in the order of the apprentices. `strays` may hold reports, but are nobody's.
pub data Shelf { folders: List<Folder>, strays: List<Unread> = [] }

// These are probably reports, so they're mentioned. Other files, such as photos, are ignored.
const other_formats: [Str] = [".odt", ".doc", ".docx", ".rtf"]

fn is_flat(name: Str) -> Bool { name.lower_ascii().ends_with(".fodt") }

fn may_be_report(name: Str) -> Bool {
  is_flat(name) or other_formats.any(ending => name.lower_ascii().ends_with(ending))
}

// This covers a word processor's lock files too.
fn is_hidden(name: Str) -> Bool {
  name.split('/').any(part => part.starts_with(".") or part.starts_with("~$"))
}

fn owner_of(name: Str, apprentices: [Apprentice]) -> Int? {
  apprentices.find_where(apprentice => plan.is_same_name(apprentice.name, name.cut('/').0))
}

pub fn read(top: Path, training_plan: Plan, apprentices: [Apprentice]) -> Shelf {
  var shelf = Shelf { folders: List.filled(apprentices.size, Folder {}) }
  entries = io.walk(
    top,
    enter: name => not is_hidden(name) and owner_of(name, apprentices) is not none,
    on_failure: (name, e) => shelf.add_unread(owner_of(name, apprentices), name, "{e.unquoted()}"),
  )

  for entry in entries {
    name = entry.name
    if is_hidden(name) or entry.stat.kind is :file and not may_be_report(name) { continue }
    owner = owner_of(name, apprentices) else {
      shelf.add_unread(none, name, "it isn't the folder of an apprentice in the plan")
      continue
    }

    if entry.stat.kind is :folder { continue }
    found = read_report(training_plan, entry) catch e {
      shelf.add_unread(owner, name, e.reason)
      continue
    }

    shelf.folders[owner].files.push(File { name, report: found })
  }

  shelf
}

fn Shelf.add_unread(edit self, owner: Int?, name: Str, reason: Str) {
  edit unread = if owner is some(index) { @folders[index].unread } else { @strays }
  unread.push(Unread { name, reason })
}

fn read_report(training_plan: Plan, entry: io.WalkEntry) -> Report {
  if entry.stat.kind is not :file { fail Unreadable { reason: "it's a link or a special file" } }
  if not is_flat(entry.name) {
    fail Unreadable { reason: "it has to be saved as Flat XML (.fodt)" }
  }

  bytes = io.read(entry.path) catch e { fail Unreadable { reason: e.unquoted() } }
  report.of(training_plan, Documents.read(bytes))
}
