// Loads and saves books.
import io
import ./book { Book }
import ./packing

pub fn load(path: Path) -> Book { packing.decode(io.read(path)) }

// A file that's already there may hold confirmed readings, so it's never replaced.
pub fn create(path: Path, book: Book) { io.save_new(path, packing.encode(book)) }
