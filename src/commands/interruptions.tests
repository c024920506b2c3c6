// A file stays whole when commands run at the same time, and when one is cut short.
import server/scenarios { check_all_or_nothing, check_concurrent }
import /src/main { output, with_book }

table Work   | arguments: Str {
  confirm    | "confirm book 1b.1 3 --by Tenzin"
  correct    | "correct book 1b.1 2 3 བར་ --by Pema"
  another    | "correct book 1b.1 3 4 ཏུ་ --by Dolma"
  contradict | "confirm book 1b.1 2 --by Pema"
  withdraw   | "withdraw book 1a.1 6"
  read       | "read book"
}

// The copy that's sent out comes back with readings on two lines.
fn with_returned_copy(scene: fn()) {
  with_book(() => {
    _ = output("confirm book 1a.1 6 --by Pema")
    _ = output("prune book sent --below 0")
    _ = output("confirm sent 1a.1 4 --by Sonam")
    _ = output("correct sent 1b.1 1 3 ཀ --by Sonam")
    scene()
  })
}

// ## Two commands at once

test "two monks at once act as if one came after the other" (first: Work, second: Work)
    with scenarios {
  with_book(() => {
    _ = output("confirm book 1a.1 6 --by Pema")
    check_concurrent(first.arguments, second.arguments)
  })
}

test "a merge and a monk at once act as if one came after the other" with scenarios {
  merge = "merge book sent"
  other = each(Work.all.map(work => work.arguments) + [merge])
  (first, second) = each((merge, other), (other, merge))
  with_returned_copy(() => check_concurrent(first, second))
}

test "an extract and another command at once act as if one came after the other" with scenarios {
  extract = "extract book part 1b"
  other = each("extract book part 1a", "confirm book 1b.1 3 --by Tenzin", "read part")
  (first, second) = each((extract, other), (other, extract))
  with_book(() => check_concurrent(first, second))
}

// ## Crashes, power cuts and failing disks

test "whatever fails, a file is the old one or the new one" with scenarios {
  set_time_limit(120s)
  command = each(
    "confirm book 1b.1 3 5 --by Tenzin",
    "correct book 1b.1 2 3 བར་ --by Pema",
    "withdraw book 1a.1 4 6",
    "pack scan.csv other",
    "prune book other --below 0.5",
    "extract book other 1a",
  )
  with_book(() => {
    _ = output("confirm book 1a.1 4 6 --by Pema")
    check_all_or_nothing(command, reads: ["read book", "read other"])
  })
}

test "whatever fails, all of a merge is saved or none of it" with scenarios {
  with_returned_copy(() => check_all_or_nothing("merge book sent"))
}
