// All that one file holds: scanned lines, in the order that they're read.
import ./label { Label }
import ./line { Line }

pub data Place { page: Label, number: u32 }

pub Place is Shown {
  fn text(self) -> Text { "{@page}.{@number}" }
}

pub data Entry {
  place: Place,
  follows_previous: Bool,  // The text runs on from the entry before, with nothing missing.
  line: Line,
}

// No two entries have the same place.
pub data Book { entries: List<Entry> }
