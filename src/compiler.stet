// The compiler's passes, in order.
import ./effects { Stores }
import ./history { history_of }
import ./hoisting
import ./lowering
import ./meaning
import ./messages
import ./narrowing
import ./placement { Schedule }
import ./plan { Plan, Split, site_of }
import ./steps { Step }
import ./syntax { Handler, Source }
import ./timetable { Timetable }
import ./values { Value }

pub fn compile(source: Source) -> Split {
  // For every request and all contents of the stores, the steps do what the handler's text says.
  claim if succeeds { do_what_it_says(result.plan.steps, source.handler) }
  claim if succeeds { identical(result.source, source) }

  Split.of(plan_for(steps_for(source)), source) else panic("the compiler made an unsound plan")
}

fn steps_for(source: Source) -> List<Step> {
  claim if succeeds { do_what_it_says(result, source.handler) }

  lowered = lowering.lower(source)
  steps = narrowing.narrow(lowered)

  // The claims of those two are about any history that fits their steps, and here is one for each.
  prove every inputs: List<Value>, stores: Stores {
    history_of(lowered, inputs, stores).fits(lowered)
      and history_of(steps, inputs, stores).fits(steps)
  } by {
    history.fits_its_steps(lowered, inputs, stores)
    history.fits_its_steps(steps, inputs, stores)
  }

  steps
}

// Calculations only leave their usual stages if that's likely to save bytes.
pub fn plan_for(steps: [Step]) -> Plan {
  claim do_the_same(result.steps, steps)

  timetable = Timetable.new(steps)
  (usual, eager) = (placement.place(timetable), placement.place(timetable.with_leeway()))
  plan = plan_with(steps, usual)
  if eager.stages.map(site_of) == usual.stages.map(site_of) { return plan }

  other = plan_with(steps, eager)
  if messages.likely_traffic(other) < messages.likely_traffic(plan) { other } else { plan }
}

fn plan_with(steps: [Step], schedule: Schedule) -> Plan {
  claim do_the_same(result.steps, steps)

  hoisted = hoisting.hoist(steps, schedule.stages)
  prove every inputs: List<Value>, stores: Stores {
    history_of(hoisted, inputs, stores).fits(hoisted)
      and history_of(steps, inputs, stores).fits(steps)
  } by {
    history.fits_its_steps(hoisted, inputs, stores)
    history.fits_its_steps(steps, inputs, stores)
  }

  messages.plan_messages(hoisted, schedule)
}

pub spec fn do_what_it_says(steps: [Step], handler: Handler) -> Bool {
  every inputs: List<Value>, stores: Stores {
    history_of(steps, inputs, stores).effects() == meaning.effects_of(handler, inputs, stores)
  }
}

pub spec fn do_the_same(one: [Step], other: [Step]) -> Bool {
  every inputs: List<Value>, stores: Stores {
    history_of(one, inputs, stores).effects() == history_of(other, inputs, stores).effects()
  }
}
