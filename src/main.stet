import cli
import io
import system
import ./book { Place, are_pruned, is_extracted, keeps_lines }
import ./change { Change }
import ./choice { Point, Score }
import ./files
import ./label { Label }
import ./merging
import ./packing
import ./passage { Query, Scope }
import ./reports
import ./scans
import ./search
import ./syllables

// Stores the alternative readings of scanned Tibetan lines, searches through them, and narrows them
// as scholars make corrections. A LINE is a page and a line number, such as 12a.3.
type Command =
  // make a new file from the reading software's choices
  | pack(csv: cli.FileOrDash, file: cli.File)
  | read(file: cli.File, page: Label?)  // print the best reading of each line
  | show(file: cli.File, line: Place)   // list a line's choices
  // find a phrase along any path, with the best matches first
  | search(file: cli.File, phrase: Phrase, SearchOptions)
  // record that a monk has confirmed some of a line's choices
  | confirm(file: cli.File, line: Place, choices: Numbers, Monk)
  // confirm a reading that wasn't offered, between two of a line's points
  | correct(file: cli.File, line: Place, from: Point, to: Point, text: Label, Monk)
  // take back some confirmations or corrections
  | withdraw(file: cli.File, line: Place, choices: Numbers)
  // make a smaller copy, without the unlikely branches
  | prune(file: cli.File, smaller: cli.File, PruneOptions)
  // make a copy of just some pages
  | extract(file: cli.File, part: cli.File, pages: Pages)
  // bring in the readings that have been confirmed in another copy
  | merge(file: cli.File, other: cli.File, MergeOptions)

type Numbers = List<u32> where it.size > 0

type Pages = List<Label> where it.size > 0

type Phrase = Text where not syllables.of(it).is_empty(), "must have a syllable"

data SearchOptions {
  all: Bool,  // also follow the paths that a confirmed reading has ruled out
}

data Monk {
  by: Label,  // who confirms it
} where not by.view().is_blank(), "--by needs a name"

data PruneOptions {
  below: Score,  // discard the choices that score less than this
}

data MergeOptions {
  dry_run: Bool,  // print what would happen, but change nothing
}

Command is cli.Cli
MergeOptions is cli.Cli
SearchOptions is cli.Cli
PruneOptions is cli.Cli { below as "--below SCORE" }
Monk is cli.Cli { by as "--by NAME" }

// Only `files.change_line` and `files.merge` can replace a file that exists.
claim never uses files except [files.read, files.create, files.change_line, files.merge]

type NoMatch {}

NoMatch is Shown {
  fn text(self) -> Text { "no match" }
}

// A merge has two files, so it says which one can't be read.
type Unreadable { name: Text, problem: packing.Error }

Unreadable is Shown {
  fn text(self) -> Text { "{@name} can't be read, since {@problem.message}" }
}

fn main() -> u8 {
  command = cli.read<Command>("pecha") catch e { return cli.report(e) }
  run(command) catch e {
    message = match e {
      io.Error(problem) => "{problem.unquoted()}"
      packing.Error(problem) => "the file can't be read, since {problem.message}"
      else => "{e}"
    }

    io.report(if e is NoMatch(_) { 1 } else { 2 }, "pecha: {system.unquoted_line(message)}")
  }
}

// Returns the exit code.
fn run(command: Command) -> u8 {
  match command {
    :pack(csv, file) => pack(csv.path(), file.path())
    :read(file, page) => print_readings(file.path(), page)
    :show(file, place) => show(file.path(), place)
    :search(file, phrase, options) =>
      print_matches(file.path(), phrase, if options.all { :all } else { :possible })
    :confirm(file, place, numbers, monk) => record(file.path(), place, :confirm(numbers, monk.by))
    :correct(file, place, from, to, text, monk) =>
      record(file.path(), place, :correct(from, to, text, monk.by))
    :withdraw(file, place, numbers) => record(file.path(), place, :withdraw(numbers))
    :prune(file, smaller, options) => prune(file.path(), smaller.path(), options.below)
    :extract(file, part, pages) => extract(file.path(), part.path(), pages)
    :merge(file, other, options) => return merge(file.path(), other.path(), options.dry_run)
  }

  0
}

fn pack(csv: Path?, file: Path) {
  bytes = io.reader_or_stdin(csv).read_all()
  scan = scans.read(bytes)
  files.create(file, scan.book)
  for name in scan.ignored_columns {
    Log.line(system.unquoted_line("pecha: ignored the column \"{name}\""))
  }

  print("packed {reports.summary(scan.book)}\n")
}

fn print_readings(file: Path, page: Label?) {
  book = files.load(file)
  entries = if page is some(name) { book.entries_on(name) } else { book.entries }
  print(reports.best_readings(entries))
}

fn show(file: Path, place: Place) {
  book = files.load(file)
  print(reports.choice_table(book.entries[book.position_of(place)].line))
}

fn print_matches(file: Path, phrase: Phrase, scope: Scope) {
  entries = files.load(file).entries
  matches = search.find(Query { entries, phrase: syllables.of(phrase), scope })
  if matches.is_empty() { fail NoMatch {} }
  io.with_stdout(add => for found in matches { add(reports.match_rows(found, entries)) })
}

fn record(file: Path, place: Place, change: Change) {
  print(reports.choice_table(files.change_line(file, place, change)))
}

fn prune(file: Path, smaller: Path, threshold: Score) {
  // The copy that's saved has every line and every confirmed choice of the file that was loaded.
  claim before files.create(_, saved) {
    last files.load returned loaded and keeps_lines(loaded.entries, saved.entries)
  }

  // It has lost what's unlikely at this threshold, and nothing else.
  claim before files.create(_, saved) {
    last files.load returned loaded and are_pruned(loaded.entries, saved.entries, threshold)
  }

  var book = files.load(file)
  before = reports.summary(book)
  book.prune(threshold)
  files.create(smaller, book)
  print("from {before}\nkept {reports.summary(book)}\n")
}

fn extract(file: Path, part: Path, pages: [Label]) {
  // Only PART is ever written, as a new file, with just those pages of what FILE held.
  claim never uses files except [files.read, files.create]
  claim if succeeds { files.create returned _ }
  claim before files.create(path, saved) {
    path == part
      and last files.load(from) returned loaded
      and from == file
      and is_extracted(loaded.entries, saved.entries, pages)
  }

  book = files.load(file)
  extracted = book.extract(pages)
  files.create(part, extracted)
  print("from {reports.summary(book)}\nkept {reports.summary(extracted)}\n")
}

fn merge(file: Path, other: Path, is_dry_run: Bool) -> u8 {
  // Only FILE is ever written, with what OTHER held, and never in a dry run.
  claim never uses files except [files.read, files.merge]
  claim before files.merge(path, book) {
    not is_dry_run
      and path == file
      and last files.load(from) returned loaded
      and from == other
      and book == loaded
  }

  theirs = files.load(other) catch packing.Error(problem) {
    fail Unreadable { name: "{other}", problem }
  }

  report = (if is_dry_run {
    merging.merge(files.load(file), theirs).report
  } else {
    files.merge(file, theirs)
  }) catch packing.Error(problem) {
    fail Unreadable { name: "{file}", problem }
  }

  print(reports.merge_rows(report))
  if report.needs_attention() { 1 } else { 0 }
}

// This ends the program quietly if the reader has gone, where `io.write_stdout` would fail.
fn print(text: Str) { io.with_stdout(add => add(text)) }
