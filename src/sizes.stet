// Estimates, in bytes, for the values that the author gave no size.
import ./steps { Operand, Operation, Step }
import ./values { Function, Type }

pub table usual_size(holds: Type) -> Size {
  :any or :bool => 1
  :int          => 4
  :text         => 100
}

const digest_size = 64

fn operand_size(steps: [Step], operand: Operand) -> Size {
  match operand {
    :constant(:text(text)) => text.size
    :constant(_) => usual_size(operand.holds(steps))
    :step(id) => steps[id].size
  }
}

// The result may be too large for a Size.
pub fn estimate(steps: [Step], operation: Operation, holds: Type) -> Int {
  if holds != :text { return usual_size(holds) }
  match operation {
    :calculate(function, operands) =>
      text_size(function, operands, operands.map(operand => operand_size(steps, operand)))
    :merge(first, second) =>
      max(operand_size(steps, first.value), operand_size(steps, second.value))
    :input(_) | :effect(_, _) => usual_size(holds)
  }
}

fn text_size(function: Function, operands: [Operand], sizes: [Size]) -> Int {
  match function {
    :join => sizes[0] + sizes[1]
    :replace => sizes[0] + sizes[2]
    :or_else => max(sizes[0], sizes[1])
    :hash | :sign => digest_size
    :first if operands[1] is :constant(:int(count)) and count >= 0 => min(sizes[0], count)
    else => sizes[0]
  }
}

test "a text's size follows from its parts" {
  page = [Step { operation: :input(0), size: 5000 }]
  expect estimate(page, :calculate(:join, [:step(0), :constant(:text("abc"))]), :text) == 5003
  expect estimate(page, :calculate(:first, [:step(0), :constant(:int(80))]), :text) == 80
  expect estimate(page, :calculate(:upper, [:step(0)]), :text) == 5000
  expect estimate(page, :calculate(:hash, [:step(0)]), :text) == 64
  expect estimate(page, :calculate(:length, [:step(0)]), :int) == 4
}
