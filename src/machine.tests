import ./parser
import ./plan { Place, Send }
import ./steps { Guard }

const if_set: Guard = [Test { id: 0, expected: true }]

// Runs `let page = far["a"]`, `if flag { log() }`, `audit()` and `log(page)`.
fn run_with(flag: Bool) -> Run {
  plan = Plan {
    steps: [
      Step { operation: :input(0), mark: :edge },
      Step { operation: :effect(:read("far"), [:constant(:text("a"))]), mark: :origin },
      Step { guard: if_set, operation: :effect(:call("log"), []), mark: :edge },
      Step { operation: :effect(:call("audit"), []), mark: :origin },
      Step { operation: :effect(:call("log"), [:step(1)]), mark: :edge },
    ],
    places: [
      Place { stage: 0, send: Send { stage: 0, guard: [] } },
      Place { stage: 1, send: Send { stage: 1, guard: [] } },
      Place { stage: 2 },
      Place { stage: 3 },
      Place { stage: 4 },
    ],
    hand_overs: [[[]], [if_set], [[]], [[]], []],
  }

  source = parser.parse(
    `origin store far: text { "a": "hello" } edge action log() origin action audit() handler() {}`
  )
  stores = Stores.of(source)
  whole = unsplit.run(plan.steps, [:bool(flag)], stores)
  split = Split.of(plan, source) else panic("the plan is sound")
  run(split, [:bool(flag)], stores, proof_only(whole))
}

test "each hand-over is one message" {
  outcome = run_with(true)
  expect outcome.round_trips() == 2
  expect outcome.deliveries.map(delivery => delivery.message) == [
    Message { stage: 1, values: [(0, :bool(true))] },
    Message { stage: 2, values: [(1, :text("hello"))] },
    Message { stage: 3, values: [] },
    Message { stage: 4, values: [] },
  ]
}

test "when a stage is skipped, what's queued goes in the next message" {
  outcome = run_with(false)
  expect outcome.round_trips() == 1
  expect outcome.deliveries[1].message == Message { stage: 4, values: [(1, :text("hello"))] }
  expect outcome.effects.last() == Effect { target: :call("log"), values: [:text("hello")] }
}

test "a message takes 3 bytes, and each small value 6 more besides its text" {
  outcome = run_with(false)
  expect outcome.bytes_to(:origin) == 3 + 6 and outcome.bytes_to(:edge) == 3 + 6 + 5
}
