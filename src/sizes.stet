// Estimates, in bytes, for the values that the author gave no size.
import ./steps { Operand, Step }
import ./values { Function, Type }

pub table usual_size(holds: Type) -> Size {
  :any or :bool => 1
  :int          => 4
  :text         => 100
  :list         => 1000
}

const digest_size = 64

fn operand_size(steps: [Step], user: Step, operand: Operand) -> Size {
  match operand {
    :constant(:text(text)) => text.size
    :constant(:list(items)) => items.sum(item => item?.size else 0)
    :constant(_) => usual_size(operand.holds(steps))
    :step(id) => user.size_of(id, steps)
  }
}

// An estimate is never the author's mistake, so one that would pass 2^56 bytes counts as that.
pub fn estimate(steps: [Step], step: Step) -> Size {
  if not step.holds.can_be_long() { return usual_size(step.holds) }
  match step.operation {
    :calculate(function, operands) =>
      result_size(function, operands, operands.map(operand => operand_size(steps, step, operand)))
    :merge(first, second) =>
      max(operand_size(steps, step, first.value), operand_size(steps, step, second.value))
    :input(_) | :effect(_, _) => usual_size(step.holds)
  }
}

fn result_size(function: Function, operands: [Operand], sizes: [Size]) -> Size {
  match function {
    :join | :join_items | :append => sizes[0].plus_capped(sizes[1])
    :replace => sizes[0].plus_capped(sizes[2])
    :or_else => max(sizes[0], sizes[1])
    :item => min(sizes[0], usual_size(:text))
    :hash | :sign => digest_size
    :first if operands[1] is :constant(:int(count)) and count >= 0 => min(sizes[0], count)
    else => sizes[0]
  }
}

test "a text's size follows from its parts" {
  page = [Step { operation: :input(0), size: 5000 }]
  expect estimate(page, Step {
    operation: :calculate(:join, [:step(0), :constant(:text("abc"))]),
    holds: :text,
  }) == 5003

  expect estimate(page, Step {
    operation: :calculate(:first, [:step(0), :constant(:int(80))]),
    holds: :text,
  }) == 80

  expect estimate(page, Step { operation: :calculate(:upper, [:step(0)]), holds: :text }) == 5000
  expect estimate(page, Step { operation: :calculate(:mask, [:step(0)]), holds: :text }) == 5000
  expect estimate(page, Step { operation: :calculate(:hash, [:step(0)]), holds: :text }) == 64
  expect estimate(page, Step { operation: :calculate(:length, [:step(0)]), holds: :int }) == 4
}

test "a list's size is that of all its items" {
  ids = [Step { operation: :input(0), size: 5000 }]
  pair: Operand = :constant(:list(["ab", none, "c"]))
  expect estimate(ids, Step { operation: :input(0), holds: :list }) == 1000
  expect estimate(ids, Step { operation: :calculate(:append, [pair, :step(0)]), holds: :list })
    == 5003
  expect estimate(ids, Step {
    operation: :calculate(:item, [:step(0), :constant(:int(0))]),
    holds: :text,
  }) == 100

  expect estimate(ids, Step {
    operation: :calculate(:item, [pair, :constant(:int(0))]),
    holds: :text,
  }) == 3
}
