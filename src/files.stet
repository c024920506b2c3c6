// Loads and saves books.
import io
import ./book { Book, Place, is_changed }
import ./change { Change }
import ./line { Line }
import ./merging { Report, is_merged }
import ./packing

pub fn load(path: Path) -> Book {
  claim if succeeds {
    last io.read(from, _) returned contents
      and from == path
      and last packing.decode(bytes) returned loaded
      and bytes == contents
      and result == loaded
  }

  packing.decode(io.read(path))
}

// A file that's already there may hold confirmed choices, so it's never replaced.
pub fn create(path: Path, book: Book) {
  claim never uses files except [io.save_new]
  claim if succeeds { io.save_new returned _ }
  claim before io.save_new(to, bytes, _) {
    to == path
      and last packing.encode(saved) returned encoded
      and saved == book
      and bytes == encoded
  }

  io.save_new(path, packing.encode(book))
}

// Changes one line, and returns it as it was saved. Runs that change the same file take turns, and
// if the change is refused or makes no difference, the file stays as it was, in its own version.
pub fn change_line(path: Path, place: Place, change: Change) -> Line {
  claim never uses files except [io.update]
  claim if succeeds { io.update returned _ }
  claim io.update.calls.size <= 1

  var changed: Line? = none
  io.update(path, contents => {
    // What's saved is the book that the file held, with this change and no other. If that's the
    // same book, it's the same bytes.
    claim if succeeds {
      last packing.decode(bytes) returned loaded
        and contents == bytes
        and ((result == bytes and is_changed(loaded.entries, loaded.entries, place, change))
          or (last packing.encode(saved) returned encoded
            and result == encoded
            and saved.entries != loaded.entries
            and is_changed(loaded.entries, saved.entries, place, change)))
    }

    held = contents else fail io.error(path, :missing)
    var book = packing.decode(held)
    before = book.entries[book.position_of(place)].line
    changed = book.change_line(place, change)
    if changed == before { copy held } else { packing.encode(book) }
  })

  changed else panic("an update that succeeds has called its closure")
}

// Brings another book's confirmed choices into a file, taking turns as `change_line` does. If none
// is brought in, the file stays as it was, in its own version.
pub fn merge(path: Path, theirs: Book) -> Report {
  claim never uses files except [io.update]
  claim if succeeds { io.update returned _ }
  claim io.update.calls.size <= 1
  claim before io.update(updated, _, _, _) { updated == path }

  var report = Report { rows: [], withdrawn_there: [] }
  io.update(path, contents => {
    // What's saved is the book that the file held, merged as the report says. If it says that
    // nothing was brought in, it's the same bytes.
    claim if succeeds {
      last packing.decode(bytes) returned loaded
        and contents == bytes
        and if report.changes_book() {
          last packing.encode(saved) returned encoded
            and result == encoded
            and is_merged(loaded.entries, theirs.entries, saved.entries, report)
        } else {
          result == bytes and is_merged(loaded.entries, theirs.entries, loaded.entries, report)
        }
    }

    held = contents else fail io.error(path, :missing)
    merged = merging.merge(packing.decode(held), theirs)
    report = merged.report
    if report.changes_book() { packing.encode(merged.book) } else { copy held }
  })

  report
}
