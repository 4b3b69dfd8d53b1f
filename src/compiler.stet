// The compiler's passes, in order.
import ./lowering
import ./messages
import ./narrowing
import ./placement
import ./plan { Split }
import ./syntax { Source }

pub fn compile(source: Source) -> Split {
  steps = narrowing.narrow(lowering.lower(source))
  stages = placement.place(steps)
  Split.of(messages.plan_messages(steps, stages), source)
    else panic("the compiler made an unsound plan")
}
