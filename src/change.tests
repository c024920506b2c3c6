import random
import ./model
import ./samples { choices, connected_graph, crowded, label, numbers, with_confirmed }

fn some_numbers(edit rng: random.Rng, among: [Choice]) -> List<Int> {
  List.filled_by(1 + rng.below(3), _ => Int(among[rng.below(among.size)].number))
}

test "several choices are confirmed if they fit, and a refusal names just what's in the way" (
  seed: u32,
) {
  var rng = random.new(seed)
  confirm_as_model_says(connected_graph(crowded(edit rng)), edit rng)
}

// Every choice leads one to three points on, so paths can run side by side for a long way.
fn long_graph(edit rng: random.Rng) -> List<Choice> {
  var rows = List<(Int, Int, Str, F64)>()
  for from in 0..10 {
    for to in from + 1..=min(from + 3, 10) {
      if to == from + 2 or rng.below(4) == 0 { rows.push((from, to, "ཀ", 0.5)) }
    }
  }

  all = choices(rows)
  complete = model.all_paths(all, 0, 10)
  all.filter(choice => complete.any(path => path.has(choice)))
}

test "a refusal names just what's in the way of several choices, however far off it is" (
  seed: u32,
) {
  var rng = random.new(seed)
  for _ in 0..20 { confirm_as_model_says(long_graph(edit rng), edit rng) }
}

// Confirms some choices of one reading, and then tries to confirm any others.
fn confirm_as_model_says(offered: [Choice], edit rng: random.Rng) {
  confirmed = some_numbers(edit rng, model.readings(offered).last() else panic("it's connected"))
  named = some_numbers(edit rng, offered)
  before = Line.of(with_confirmed(offered, confirmed))
  change = Change.confirm(named.map(number => u32(number)), label("Tenzin"))

  wanted = model.readings(with_confirmed(offered, named))
  in_the_way = numbers(offered)
    .filter(number => confirmed.has(number) and not wanted.any(path => numbers(path).has(number)))

  if wanted.is_empty() {
    expect refusal_of(change, before) is some(:exclude_each_other)
  } else if in_the_way.is_empty() {
    expect change.applied_to(before).choices == with_confirmed(offered, confirmed + named)
  } else {
    expect refusal_of(change, before) is some(:conflict(rivals)) and numbers(rivals) == in_the_way
    cleared = Change.withdraw(in_the_way.map(number => u32(number))).applied_to(before)
    expect refusal_of(change, cleared) is none
  }
}

test "typing a reading that was offered does just what confirming its first choice does" (
  seed: u32,
) {
  var rng = random.new(seed)
  offered = connected_graph(crowded(edit rng))
  readings = model.readings(offered)
  line =
    Line.of(with_confirmed(offered, some_numbers(edit rng, readings[rng.below(readings.size)])))
  for choice in line.choices {
    same = line.choices.filter(other => other.wording() == choice.wording())
    if same.any(other => other.is_confirmed()) { continue }
    typing = Change.correct(choice.from, choice.to, choice.text, label("Pema"))
    confirming = Change.confirm([same[0].number], label("Pema"))
    expect refusal_of(typing, line) == refusal_of(confirming, line)
    if refusal_of(typing, line) is none {
      expect typing.applied_to(line) == confirming.applied_to(line)
    }
  }
}

fn refusal_of(change: Change, line: Line) -> Refusal? {
  _ = change.applied_to(line) catch refusal { return refusal }
  none
}
