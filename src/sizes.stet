// Gives each step its size in bytes: the one that its author wrote, or else an estimate.
import ./steps { Id, Operand, Step }
import ./values { Function, Type }

// What a handler's text says about sizes.
pub data Written {
  // For each step, the size of the field, store or variable that first has its value.
  own_sizes: List<Size?> = [],
  name_uses: List<NameUse> = [],  // In the order that the steps were added.
}

// The handler gets a value from a variable that has this size, when it's about to add `next_step`.
pub data NameUse { value: Id, size: Size?, next_step: Id }

// A variable that's another name for a value may have a size of its own. That goes on the steps
// that use the value, since a step to carry it could change the round trips. Each goes by the name
// that was used last before it. So after `let tag ~10 = body`, `body ++ tag` counts as 20 bytes.
pub fn with_sizes(take steps: List<Step>, written: Written) -> List<Step> {
  claim result.size == old steps.size
    and every id, step in result { differs_only_in_sizes(step, (old steps)[id]) }

  var by_last_name = List<Size?>.filled(steps.size, none), next_use: Size = 0
  var has_other_sizes = false  // Most handlers have none, and needn't look for them.
  for id in 0..steps.size {
    while written.name_uses.get(next_use) is some(name) and name.next_step == id {
      by_last_name[name.value] = if name.size == steps[name.value].size { none } else { name.size }
      if by_last_name[name.value] is not none { has_other_sizes = true }
      next_use += 1
    }

    // The sides of an `and` or an `or` that branches are conditions, which keep their own sizes.
    if has_other_sizes and not steps[id].is_and_or {
      steps[id].other_sizes =
        steps[id].arguments().filter_map(value => (value, try by_last_name[value]))
    }

    steps[id].size = written.own_sizes[id] else estimate(steps, steps[id])
  }

  steps
}

spec fn differs_only_in_sizes(now: Step, was: Step) -> Bool {
  now == Step { ..was, size: now.size, other_sizes: now.other_sizes }
}

pub table usual_size(holds: Type) -> Size {
  :any or :bool => 1
  :int          => 4
  :text         => 100
  :list         => 1000
}

const digest_size = 64

fn operand_size(steps: [Step], user: Step, operand: Operand) -> Size {
  match operand {
    :constant(:text(text)) => text.size
    :constant(:list(items)) => items.sum(item => item?.size else 0)
    :constant(_) => usual_size(operand.holds(steps))
    :step(id) => user.size_of(id, steps)
  }
}

// An estimate is never the author's mistake, so one that would pass 2^56 bytes counts as that.
pub fn estimate(steps: [Step], step: Step) -> Size {
  if not step.holds.can_be_long() { return usual_size(step.holds) }
  match step.operation {
    :calculate(function, operands) =>
      result_size(function, operands, operands.map(operand => operand_size(steps, step, operand)))
    :merge(first, second) =>
      max(operand_size(steps, step, first.value), operand_size(steps, step, second.value))
    :input(_) | :effect(_, _) => usual_size(step.holds)
  }
}

fn result_size(function: Function, operands: [Operand], sizes: [Size]) -> Size {
  match function {
    :concatenate | :join | :append => sizes[0].plus_capped(sizes[1])
    :replace => sizes[0].plus_capped(sizes[2])
    :or_else => max(sizes[0], sizes[1])
    :item => min(sizes[0], usual_size(:text))
    :hash | :sign => digest_size
    :first if operands[1] is :constant(:int(count)) and count >= 0 => min(sizes[0], count)
    else => sizes[0]
  }
}

test "a step counts a value by the name that was used last before it" {
  upper = Step { operation: :calculate(:upper, [:step(0)]), holds: :text }
  steps = [Step { operation: :input(0), holds: :text }, upper, upper, upper]
  name_uses = [
    NameUse { value: 0, size: 7, next_step: 1 },
    NameUse { value: 0, size: 8, next_step: 1 },
    NameUse { value: 0, size: none, next_step: 3 },
  ]
  sized = with_sizes(steps, Written { own_sizes: [5000, none, none, none], name_uses })
  expect sized.map(step => step.size) == [5000, 8, 8, 5000]
}

test "a text's size follows from its parts" {
  page = [Step { operation: :input(0), size: 5000 }]
  expect estimate(page, Step {
    operation: :calculate(:concatenate, [:step(0), :constant(:text("abc"))]),
    holds: :text,
  }) == 5003

  expect estimate(page, Step {
    operation: :calculate(:first, [:step(0), :constant(:int(80))]),
    holds: :text,
  }) == 80

  expect estimate(page, Step { operation: :calculate(:upper, [:step(0)]), holds: :text }) == 5000
  expect estimate(page, Step { operation: :calculate(:mask, [:step(0)]), holds: :text }) == 5000
  expect estimate(page, Step { operation: :calculate(:hash, [:step(0)]), holds: :text }) == 64
  expect estimate(page, Step { operation: :calculate(:length, [:step(0)]), holds: :int }) == 4
}

test "a list's size is that of all its items" {
  ids = [Step { operation: :input(0), size: 5000 }]
  pair: Operand = :constant(:list(["ab", none, "c"]))
  expect estimate(ids, Step { operation: :input(0), holds: :list }) == 1000
  expect estimate(ids, Step { operation: :calculate(:append, [pair, :step(0)]), holds: :list })
    == 5003
  expect estimate(ids, Step {
    operation: :calculate(:item, [:step(0), :constant(:int(0))]),
    holds: :text,
  }) == 100

  expect estimate(ids, Step {
    operation: :calculate(:item, [pair, :constant(:int(0))]),
    holds: :text,
  }) == 3
}
