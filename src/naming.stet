// Gives each step a name of its own, for the printed halves and their messages.
import ./steps { Step }

// The first step with one of the author's names keeps it, and the others get a number.
pub fn names_for(steps: [Step]) -> List<Text> {
  written = Set.of(steps.filter_map(step => step.name))
  var taken = Set<Text>(), counts = Map<Text, Int>()
  for step in steps {
    stem = step.name else stem_for(step)
    var name = copy stem
    while taken.has(name) or (name != step.name and (name == stem or written.has(name))) {
      counts.increment(stem)
      name = "{stem}_{counts[stem]}"
    }

    taken.add(name)
  }

  taken.keys()
}

fn stem_for(step: Step) -> Text {
  if step.operation is :effect(:read(store), _) {
    store
  } else if step.holds == :bool {
    "test"
  } else {
    "value"
  }
}

test "names don't clash" {
  given: List<Text?> = ["a", "a", none, "a_1", "value_1", "value"]
  expect names_for(given.map(name => Step { operation: :input(0), name }))
    == ["a", "a_2", "value_2", "a_1", "value_1", "value"]
}
