// Finds the files that the master has chosen for their weeks.
import ./book { Book, File }
import ./decisions { Keep, Refusal }
import ./gaps
import ./plan
import ./review { Folder }

// A file's name begins with its apprentice's folder.
fn path_of(name: Str) -> Str { name.cut('/').1 else name }

// Two files may differ only in case, so one that's spelled exactly as `path` comes first.
fn name_for(path: Str, folder: Folder) -> Text? {
  names = folder.files.map(file => file.name) + folder.unread.map(file => file.name)
  var found = names.filter(name => path_of(name) == path)
  if found.is_empty() {
    found = names.filter(name => plan.is_same_name(path_of(name), path))
  }

  if found is [only] { only } else { none }
}

// Returns none unless `keep` names a file that was read.
pub fn file_for(keep: Keep, folder: Folder) -> File? {
  claim if result is some(file) { folder.files.has(file) }

  name = try name_for(keep.path, folder)
  folder.files.first_where(file => file.name == name)
}

// Returns true if one of `kept` is another file for the same week.
fn has_rival(file: File, kept: [File]) -> Bool {
  kept.any(other => other.report.week == file.report.week and other != file)
}

// A line names the file, and none names another for its week.
pub spec fn is_kept(file: File, keeps: [Keep], folder: Folder) -> Bool {
  (any keep in keeps { file_for(keep, folder) == file }) and every keep in keeps {
    if file_for(keep, folder) is some(other) {
      other.report.week != file.report.week or other == file
    }
  }
}

// The master has kept another file for its week.
pub spec fn is_superseded(file: File, keeps: [Keep], folder: Folder) -> Bool {
  any other in folder.files {
    is_kept(other, keeps, folder) and other.report.week == file.report.week and other != file
  }
}

// The master has kept it, or else has kept none for its week, and that week's files agree.
pub spec fn is_undisputed(file: File, keeps: [Keep], folder: Folder) -> Bool {
  is_kept(file, keeps, folder)
    or not is_superseded(file, keeps, folder) and book.all_agree_with(folder.files, file)
}

// Returns the files whose lines apply, and the lines that don't.
fn choose(keeps: [Keep], folder: Folder, in_time: [File]) -> (List<File>, List<Refusal>) {
  claim result.0.size + result.1.size == keeps.size
  claim every file: File {
    result.0.has(file) == (in_time.has(file) and is_kept(file, keeps, folder))
  }

  claim every keep in keeps {
    line_number = keep.line_number
    if file_for(keep, folder) is some(file) and in_time.has(file) {
      result.0.has(file) or result.1.has(Refusal { line_number, reason: :other_file })
    } else {
      result.1.has(Refusal { line_number, reason: :no_file })
    }
  }

  named = keeps.filter_map(keep => file_for(keep, folder))
  prove every file in named { has_rival(file, named) == not is_kept(file, keeps, folder) }
  var kept = List<File>(), refusals = List<Refusal>()
  for at, keep in keeps {
    invariant every done in keeps[..at] {
      if file_for(done, folder) is some(file)
          and in_time.has(file)
          and is_kept(file, keeps, folder) {
        kept.has(file)
      }
    }

    invariant every file in kept { in_time.has(file) and is_kept(file, keeps, folder) }

    line_number = keep.line_number
    if file_for(keep, folder) is some(file) and in_time.has(file) {
      if has_rival(file, named) {
        refusals.push(Refusal { line_number, reason: :other_file })
      } else {
        kept.push(file)
      }
    } else {
      refusals.push(Refusal { line_number, reason: :no_file })
    }
  }

  (kept, refusals)
}

spec fn are_whole_weeks(in_time: [File], folder: Folder) -> Bool {
  every file in in_time {
    folder.files.has(file) and every other in folder.files {
      other.report.week != file.report.week or in_time.has(other)
    }
  }
}

// `superseded` has the files for whose week the master has kept another.
pub data Choice { book: Book, superseded: List<File>, refusals: List<Refusal> }

// `in_time` has the folder's files for the weeks that can count.
pub fn apply(keeps: [Keep], folder: Folder, in_time: [File]) -> Choice {
  proved require are_whole_weeks(in_time, folder)
  claim every file in result.book.counted {
    in_time.has(file) and is_undisputed(file, keeps, folder)
  }

  claim every file in result.book.disputed { in_time.has(file) }
  claim every file in in_time { gaps.is_handed_in(result.book, file.report.week) }
  claim every file in in_time {
    if is_undisputed(file, keeps, folder) {
      any twin in result.book.counted {
        twin.report.week == file.report.week and twin.report.entries == file.report.entries
      }
    }
  }

  claim every file in in_time {
    if is_kept(file, keeps, folder) {
      result.book.counted.has(file)
    } else if is_superseded(file, keeps, folder) {
      result.superseded.has(file)
    } else if book.all_agree_with(folder.files, file) {
      result.book.counted.has(file) or result.book.spares.has(file)
    } else {
      result.book.disputed.has(file)
    }
  }

  claim result.book.counted.size
      + result.book.spares.size
      + result.book.disputed.size
      + result.superseded.size
    == in_time.size
  claim every keep in keeps {
    line_number = keep.line_number
    if file_for(keep, folder) is some(file) and in_time.has(file) {
      is_kept(file, keeps, folder)
        or result.refusals.has(Refusal { line_number, reason: :other_file })
    } else {
      result.refusals.has(Refusal { line_number, reason: :no_file })
    }
  }

  (kept, refusals) = choose(keeps, folder, in_time)
  (eligible, superseded) = split_by_rivals(in_time, kept)
  prove every file in in_time { has_rival(file, kept) == is_superseded(file, keeps, folder) }
  prove every file in in_time {
    if is_kept(file, keeps, folder) {
      eligible.has(file)
        and every other in eligible { other.report.week != file.report.week or other == file }
    }
  }

  prove every file in eligible {
    is_kept(file, keeps, folder) or every other in folder.files {
      other.report.week != file.report.week or eligible.has(other)
    }
  }

  prove every file in eligible {
    book.all_agree_with(eligible, file) == is_undisputed(file, keeps, folder)
  }

  Choice { book: Book.of(eligible), superseded, refusals }
}

// Returns the files that have no rival among `kept`, and those that have.
fn split_by_rivals(files: [File], kept: [File]) -> (List<File>, List<File>) {
  claim result.0.size + result.1.size == files.size
  claim every file: File {
    result.0.has(file) == (files.has(file) and not has_rival(file, kept))
  }

  claim every file: File {
    result.1.has(file) == (files.has(file) and has_rival(file, kept))
  }

  (files.filter(file => not has_rival(file, kept)), files.filter(file => has_rival(file, kept)))
}
