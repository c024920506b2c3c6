// One branch of a line's graph: a way to read the stretch between two points.
//
// README.md, the help and the messages call each of three things a "reading". The code keeps them
// apart:
// - A Choice is one branch, with its own number in its line.
// - A Wording is what a choice says: two points and a text. Copies of a book are compared by these.
// - A reading is a whole path through a line, which has all its confirmed choices (`is_reading`).
import ./doubt { Doubt }
import ./label { Label }

// A place where a line's paths part or meet. Points rise along the line, which begins at 0.
pub type Point = u32

pub type FourPlaces = Decimal(4)
pub type Score = FourPlaces where 0 <= it <= 1

// Where a choice is on the scan, in pixels.
pub data Area { left: u32, top: u32, right: u32, bottom: u32 } where left <= right and top <= bottom

pub Area is Shown {
  fn text(self) -> Text { "{@left},{@top},{@right},{@bottom}" }
}

pub data Choice {
  number: u32,  // Monks name a choice by this. It's the same in a pruned copy.
  from: Point,
  to: Point,
  text: Label,
  score: Score?,  // A correction that a monk typed has none.
  area: Area,
  confirmed_by: Label? = none,
} where from < to

// What a choice says, whatever its number.
pub data Wording { from: Point, to: Point, text: Label } where from < to

pub fn Choice.wording(self) -> Wording { Wording { from: @from, to: @to, text: @text } }

pub fn Choice.says(self, wording: Wording) -> Bool {
  @from == wording.from and @to == wording.to and @text == wording.text
}

// Returns the score that a number from 0 to 1 rounds to.
pub fn nearest_score(number: F64) -> Score? {
  if not (0.0 <= number <= 1.0) { return none }
  Score.of(try FourPlaces.from_float(number, :half_even))
}

pub fn Choice.is_confirmed(self) -> Bool { @confirmed_by is not none }

pub fn Choice.is_correction(self) -> Bool { @score is none }

// A correction has no score, and counts as 0.
pub fn Choice.reaches(self, threshold: Score) -> Bool { (@score else 0) >= threshold }

// Two choices that overlap read some of the same stretch, so no path has both.
pub fn Choice.overlaps(self, other: Choice) -> Bool { @from < other.to and other.from < @to }

// A confirmed choice is certain, whatever its score.
pub fn Choice.doubt(self) -> Doubt {
  if @is_confirmed() { Doubt {} } else { doubt.of_score(@score?.units else 0) }
}

// A correction has no score, so it counts as 0 once it's withdrawn.
pub spec fn Choice.is_zero(self) -> Bool { not @is_confirmed() and (@score else 0) == 0 }

// Returns the smallest area that holds all the choices.
pub fn area_around(choices: [Choice]) -> Area {
  require not choices.is_empty()

  var area = choices[0].area
  for choice in choices {
    area = Area {
      left: min(area.left, choice.area.left),
      top: min(area.top, choice.area.top),
      right: max(area.right, choice.area.right),
      bottom: max(area.bottom, choice.area.bottom),
    }
  }

  area
}
