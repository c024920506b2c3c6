// Loads and saves books.
import io
import ./book { Book, Place }
import ./line { Line }
import ./packing

pub fn load(path: Path) -> Book { packing.decode(io.read(path)) }

// A file that's already there may hold confirmed readings, so it's never replaced.
pub fn create(path: Path, book: Book) { io.save_new(path, packing.encode(book)) }

// Changes one line, and returns it as it was saved. Runs that change the same file take turns, and
// if `change` fails, the file stays as it was.
pub fn change_line<E>(path: Path, place: Place, change: pure fn(edit Line) fails E) -> Line {
  var changed: Line? = none
  io.update(path, contents => {
    var book = packing.decode(contents else fail io.error(path, :missing))
    changed = book.change_line(place, change)
    packing.encode(book)
  })

  changed else panic("an update that succeeds has called its closure")
}
