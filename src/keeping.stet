// Finds the files that the master has chosen for their weeks.
import ./book { File }
import ./decisions { Keep, Refusal }
import ./plan
import ./review { Folder }

// A file's name begins with its apprentice's folder.
fn path_of(name: Str) -> Str { name.cut('/').1 else name }

// Two files may differ only in case, so one that's spelled exactly as `path` comes first.
fn name_for(path: Str, folder: Folder) -> Text? {
  names = folder.files.map(file => file.name) + folder.unread.map(file => file.name)
  var found = names.filter(name => path_of(name) == path)
  if found.is_empty() {
    found = names.filter(name => plan.is_same_name(path_of(name), path))
  }

  if found is [only] { only } else { none }
}

// Returns the one of `in_time` that `keep` names.
pub fn file_for(keep: Keep, folder: Folder, in_time: [File]) -> File? {
  name = try name_for(keep.path, folder)
  in_time.first_where(file => file.name == name)
}

// Returns true if one of `kept` is another file for the same week.
pub fn has_rival(file: File, kept: [File]) -> Bool {
  kept.any(other => other.report.week == file.report.week and other != file)
}

// Returns the files whose lines apply, and the lines that don't. `in_time` has the folder's files
// that can count.
pub fn choose(keeps: [Keep], folder: Folder, in_time: [File]) -> (List<File>, List<Refusal>) {
  named = keeps.filter_map(keep => file_for(keep, folder, in_time))
  var kept = List<File>(), refusals = List<Refusal>()
  for keep in keeps {
    line_number = keep.line_number
    match file_for(keep, folder, in_time) {
      none => refusals.push(Refusal { line_number, reason: :no_file })
      some(file) if has_rival(file, named) =>
        refusals.push(Refusal { line_number, reason: :other_file })
      some(file) => kept.push(file)
    }
  }

  (kept, refusals)
}
