import random
import ./model
import ./samples { connected_graph, crowded, label, numbers, with_confirmed }

fn some_numbers(edit rng: random.Rng, choices: [Choice]) -> List<Int> {
  List.filled_by(1 + rng.below(3), _ => Int(choices[rng.below(choices.size)].number))
}

test "several choices are confirmed if they fit, and a refusal names just what's in the way" (
  seed: u32,
) {
  var rng = random.new(seed)
  offered = connected_graph(crowded(edit rng))
  confirmed = some_numbers(edit rng, model.readings(offered).last() else panic("it's connected"))
  named = some_numbers(edit rng, offered)
  before = Line.of(with_confirmed(offered, confirmed))
  change = Change.confirm(named.map(number => u32(number)), label("Tenzin"))

  wanted = model.readings(with_confirmed(offered, named))
  in_the_way = numbers(offered)
    .filter(number => confirmed.has(number) and not wanted.any(path => numbers(path).has(number)))

  if wanted.is_empty() {
    expect refusal_of(change, before) is some(:exclude_each_other)
  } else if in_the_way.is_empty() {
    expect change.applied_to(before).choices == with_confirmed(offered, confirmed + named)
  } else {
    expect refusal_of(change, before) is some(:conflict(rivals)) and numbers(rivals) == in_the_way
    cleared = Change.withdraw(in_the_way.map(number => u32(number))).applied_to(before)
    expect refusal_of(change, cleared) is none
  }
}

fn refusal_of(change: Change, line: Line) -> Refusal? {
  _ = change.applied_to(line) catch refusal { return refusal }
  none
}
