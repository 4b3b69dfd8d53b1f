// The compiler's passes, in order.
import ./effects { Stores }
import ./history { history_of }
import ./lowering
import ./meaning
import ./messages
import ./narrowing
import ./placement
import ./plan { Split }
import ./steps { Step }
import ./syntax { Handler, Source }
import ./values { Value }

pub fn compile(source: Source) -> Split {
  // For every request and all contents of the stores, the steps do what the handler's text says.
  claim if succeeds { do_what_it_says(result.plan.steps, source.handler) }
  claim if succeeds { identical(result.source, source) }

  steps = steps_for(source)
  stages = placement.place(steps)
  Split.of(messages.plan_messages(steps, stages), source)
    else panic("the compiler made an unsound plan")
}

fn steps_for(source: Source) -> List<Step> {
  claim if succeeds { do_what_it_says(result, source.handler) }

  lowered = lowering.lower(source)
  steps = narrowing.narrow(lowered)

  // The claims of those two are about any history that fits their steps, and here is one for each.
  prove every inputs: List<Value>, stores: Stores {
    history_of(lowered, inputs, stores).fits(lowered)
      and history_of(steps, inputs, stores).fits(steps)
  } by {
    history.fits_its_steps(lowered, inputs, stores)
    history.fits_its_steps(steps, inputs, stores)
  }

  steps
}

pub spec fn do_what_it_says(steps: [Step], handler: Handler) -> Bool {
  every inputs: List<Value>, stores: Stores {
    history_of(steps, inputs, stores).effects() == meaning.effects_of(handler, inputs, stores)
  }
}
