// What the commands print. Tibetan text comes last in a row, since terminals disagree on its width.
import unicode
import ./book { Book, Entry, Place }
import ./choice { Choice, Wording, area_around }
import ./label { Label }
import ./line { Line, numbers_of }
import ./merging { Outcome, Report, Verdict }
import ./search { Match }
import ./syllables

pub fn summary(book: Book) -> Text {
  choices = book.entries.sum(entry => entry.line.choices.size)
  confirmed = book.entries.sum(entry => entry.line.choices.count(choice => choice.is_confirmed()))
  "{book.entries.size.with_noun("line", "lines")}, {choices.with_noun("choice", "choices")}, {confirmed.with_commas()} confirmed"
}

pub fn best_readings(entries: [Entry]) -> Text {
  entries.map(entry => "{entry.place}  {text_of(entry.line.best_reading())}\n").join("")
}

pub fn choice_table(line: Line) -> Text {
  best = numbers_of(line.best_reading())
  possible = numbers_of(line.possible_choices())
  var rows: List<List<Text>> = [["choice", "from", "to", "score", "area", "standing", "text"]]
  for choice in line.choices {
    score = if choice.score is some(given) { "{given}" } else { "typed" }
    standing = if choice.confirmed_by is some(name) {
      "confirmed by {name}"
    } else if best.has(choice.number) {
      "best"
    } else if possible.has(choice.number) {
      "possible"
    } else {
      "ruled out"
    }

    rows.push([
      "{choice.number}",
      "{choice.from}",
      "{choice.to}",
      score,
      "{choice.area}",
      standing,
      visible(choice.text),
    ])
  }

  unicode.format_table(rows, [:right, :right, :right])
}

// A heading, and then a row for each line that the match is on.
pub fn match_rows(found: Match, entries: [Entry]) -> Text {
  tally = found.tally
  var rows = "{tally.confirmed} of {tally.matched} confirmed, score {tally.score().to_fixed(4)}"
  rows.add(if tally.ruled_out > 0 { ", ruled out\n" } else { "\n" })
  for steps in found.steps.chunks_by(step => step.entry) {
    path = steps.map(step => step.choice)
    rows.add(
      "  {entries[steps[0].entry].place}  {numbered(path)}  at {area_around(path)}  {text_of(path)}\n"
    )
  }

  rows
}

// A row for each of their confirmed choices that isn't already here, then one for each of ours that
// they've withdrawn, and then the counts.
pub fn merge_rows(report: Report) -> Text {
  var text = ""
  for row in report.rows {
    outcome = words_for(row.outcome) else continue
    text.add(merge_row(row.place, row.wording, row.monk, outcome))
  }

  for withdrawal in report.withdrawn_there {
    remark = "withdrawn there, still choice {withdrawal.number}"
    text.add(merge_row(withdrawal.place, withdrawal.wording, withdrawal.monk, remark))
  }

  text.add("{count(report, :brought_in)} brought in, {count(report, :already_here)} already here, ")
  text.add("{count(report, :held_back)} held back")
  if not report.withdrawn_there.is_empty() {
    text.add(", {report.withdrawn_there.size.with_commas()} withdrawn there")
  }

  text + "\n"
}

fn merge_row(place: Place, wording: Wording, monk: Label, remark: Str) -> Text {
  "{place}  {wording.from}-{wording.to}  {monk}  {remark}  {visible(wording.text)}\n"
}

fn words_for(outcome: Outcome) -> Text? {
  match outcome {
    :already_here => none
    :no_line => "no line"
    :withdrawn_here => "withdrawn here"
    :no_path => "no path"
    :conflict(rivals) => "conflicts with {numbered(rivals)}"
    :confirmed(number) => "confirmed choice {number}"
    :added(number) => "added choice {number}"
  }
}

fn count(report: Report, verdict: Verdict) -> Text {
  report.rows.count(row => row.outcome.verdict() == verdict).with_commas()
}

// Returns "choice 7", or "choices 3 7".
fn numbered(choices: [Choice]) -> Text {
  noun = if choices.size == 1 { "choice" } else { "choices" }
  "{noun} {choices.map(choice => "{choice.number}").join(" ")}"
}

fn visible(text: Label) -> Str {
  if text.view().is_empty() { "(nothing)" } else { text.view() }
}

fn text_of(path: [Choice]) -> Text { syllables.joined(path.map(choice => choice.text.view())) }
