// An apprentice's record book, in which at most one file counts for each week.
import ./report { Report }
import ./weeks { Week }

pub data File { name: Text, report: Report }

// `spares` say the same as a file that's counted. `disputed` files differ from another for their
// week, so none of them counts until the master has chosen.
pub type Book {
  pub readonly counted: List<File> = [],
  pub readonly spares: List<File> = [],
  pub readonly disputed: List<File> = [],
}
  // Two files for the same week are never added together.
  claim every file in @counted {
    @counted.count(other => other.report.week == file.report.week) == 1
  }

pub spec fn all_agree_with(files: [File], file: File) -> Bool {
  every other in files {
    other.report.week != file.report.week or other.report.entries == file.report.entries
  }
}

pub fn Book.of(files: [File]) -> Book {
  // A file only counts if no other for its week says something else.
  claim every file in result.counted { files.has(file) and all_agree_with(files, file) }

  // Then it or its twin does count, and otherwise the master is shown it.
  claim every file in files {
    if all_agree_with(files, file) {
      any twin in result.counted { twin.report.week == file.report.week }
    } else {
      result.disputed.has(file)
    }
  }

  claim every file in result.disputed { files.has(file) and not all_agree_with(files, file) }
  claim every file in result.spares { files.has(file) and all_agree_with(files, file) }
  claim every file in files {
    result.counted.has(file) or result.spares.has(file) or result.disputed.has(file)
  }

  claim result.counted.size + result.spares.size + result.disputed.size == files.size

  var book = Book {}
  for file in files {
    week = file.report.week
    if files.any(
      other => other.report.week == week and other.report.entries != file.report.entries
    ) {
      book.disputed.push(file)
    } else if book.counts(week) {
      book.spares.push(file)
    } else {
      book.counted.push(file)
    }
  }

  book
}

pub fn Book.counts(self, week: Week) -> Bool { @counted.any(file => file.report.week == week) }
