// Prints what the edge does while it tries to do without the origin. It keeps track with ordinary
// variables: one that says that it's still alone, and one for each value that it may lack.
part of listing

// Whether the edge has a value, in a request that gets to a line which uses it.
type Presence = present | flagged(Test) | absent

// The lines so far of one such try, and what they leave the edge knowing.
type AloneCode {
  // A new test after each exit, so that it isn't shared with an open `if`.
  still_alone: Guard = [],
  exits: List<Guard> = [],                // The edge has given up if one of these holds.
  presence: Map<Id, Presence> = Map(),    // A value that isn't listed is present.
  checked_under: Map<Id, Guard> = Map(),  // It has given up unless it has the flagged value here.
  setup: List<Text> = [],
  lines: List<Line> = [],
}

// A value that a step gets if the guard holds.
data Way { guard: Guard, value: Text }

// The start of stage 0, in which the edge tries the whole request.
fn Printer.whole_attempt(edit self) -> List<Line> {
  var code = AloneCode { setup: ["{@alone_name} = true"] }
  last_done = @new_name("last_done")
  for id, is_wanted in wanted_at_edge(@plan.steps) {
    step = @plan.steps[id]
    if step.is_effect() and not code.has_left(step.guard) { @add_exits(edit code, step) }

    if code.has_left(step.guard) {
      code.presence[id] = :absent
    } else if step.is_effect() {
      code.add(step.guard, @statement(id) else panic("an effect is a statement"))
      if step.is_response() { continue }

      // The stages then skip this effect, and those before it.
      number = @unless_done.size + 1
      if number == 1 { code.setup.push("{last_done} = 0") }
      code.add(step.guard, "{last_done} = {number}")
      @unless_done[id] = [@new_test("{last_done} < {number}")]
    } else if is_wanted {
      @add_calculation(edit code, id)
    }
  }

  code.all_lines("First the edge tries the whole request by itself.")
    + [Line { guard: [], text: "# The request needs the origin, and so goes through the stages." }]
}

// The end of the edge's stage before this one of the origin's, for which it may stand in.
fn Printer.stand_in(edit self, stage: Stage, copied: [Id], sent: [Id]) -> List<Line> {
  var code = AloneCode { setup: ["{@alone_name} = true"] }

  // Each hand-over's guard is tested as soon as it can be, before any copy that depends on it.
  exits = @plan.hand_overs[stage - 1].map(guard => {
    (guard.map(test => test.id).max() else 0, copy guard)
  })

  var waiting = exits.sorted().reversed()
  for id in copied + [@plan.steps.size] {
    while waiting.last() is some((last_test, guard)) and last_test < id {
      @add_exit(edit code, guard)
      _ = waiting.pop()
    }

    if id < @plan.steps.size { @add_calculation(edit code, id) }
  }

  is_alone = @new_test(@alone_name)
  handing_over =
    @sends(sent, stage - 1, hands_over: true) + [Line { guard: [], text: "hand_over({stage})" }]
  code.all_lines("The edge does stage {stage} itself, unless the request needs the origin there.")
    + inside(is_alone.opposite(), handing_over)
    + inside(is_alone, @sends(sent + copied, stage - 1, hands_over: false))
}

fn inside(test: Test, lines: [Line]) -> List<Line> {
  lines.map(line => Line { guard: [test] + line.guard, text: line.text })
}

// Flags the steps that an effect at the edge, or any effect's condition, may be calculated from.
fn wanted_at_edge(steps: [Step]) -> List<Bool> {
  var is_wanted = List.filled(steps.size, false)
  for id, step in reverse steps {
    if not step.is_tied_to_origin() and (step.is_effect() or is_wanted[id]) {
      step.each_use((used, _) => is_wanted[used] = true)
    } else if step.is_effect() {
      for test in step.guard { is_wanted[test.id] = true }
    }
  }

  is_wanted
}

// Gives up where the edge can't have this effect, or can't tell whether the request has it.
fn Printer.add_exits(edit self, edit code: AloneCode, effect: Step) {
  var is_blocked = false
  effect.each_use((id, guard) => if not is_blocked {
    match code.presence_of(id, guard) {
      :present => {}
      :absent => {
        @add_exit(edit code, guard)
        is_blocked = true
      }
      :flagged(flag) => if not effect.is_tied_to_origin() or guard.size < effect.guard.size {
        @add_exit(edit code, guard + [flag.opposite()])
        code.checked_under[id] = guard
      }
    }
  })

  if not is_blocked and effect.is_tied_to_origin() { @add_exit(edit code, effect.guard) }
}

fn Printer.add_exit(edit self, edit code: AloneCode, guard: [Test]) {
  code.add(guard, "{@alone_name} = false")
  code.exits.push(guard)
  code.still_alone = [@new_test(@alone_name)]
}

fn Printer.add_calculation(edit self, edit code: AloneCode, id: Id) {
  step = @plan.steps[id]
  var has_all = true, is_certain = true
  step.each_use((used, guard) => if code.presence_of(used, guard) is not :present {
    has_all = false
    is_certain = is_certain and code.has_left(guard)
  })

  if step.operation is :merge(first, second)
      and (code.has_left(first.guard) or code.has_left(second.guard)) {
    has_all = false
  }

  if has_all and not step.is_tied_to_origin() {
    if not @is_inlined[id] and @statement(id) is some(text) { code.add(step.guard, text) }
    return
  }

  ways = if step.is_tied_to_origin() { [] } else { @ways_to(code, step) }
  if ways.is_empty() {
    code.presence[id] = :absent
    return
  }

  @is_inlined[id] = false
  flag = if is_certain { none } else { some(@new_name("has_{@names[id]}")) }
  for way in ways {
    code.add(way.guard, "{@names[id]} = {way.value}")
    if flag is some(name) { code.add(way.guard, "{name} = true") }
  }

  if flag is some(name) {
    code.setup.push("{name} = false")
    code.presence[id] = :flagged(@new_test(name))
  }
}

// The ways in which the edge can work out a step, though it may lack some of what the step uses.
fn Printer.ways_to(edit self, code: AloneCode, step: Step) -> List<Way> {
  guard = code.tested(step.guard, 0) else return []
  var ways = List<Way>()
  match step.operation {
    :calculate(function, [left, right]) if function is :either | :both | :or_else => {
      has_left = code.flags_of([left], step.guard) else return []
      tested = @operand(left, weakest: Int.max_value())
      is_set = @new_test(if function == :or_else { "{tested} != nil" } else { tested })
      settles = if function == :both { is_set.opposite() } else { is_set }
      (settled, unsettled) = if function == :or_else {
        (@operand(left), @operand(right))
      } else {
        ("{function == :either}", @calculation(function, [left, right], 0))
      }

      ways.push(Way { guard: guard + has_left + [settles], value: settled })
      if code.flags_of([right], step.guard) is some(has_right) {
        tests = has_left + [settles.opposite()] + has_right
        ways.push(Way { guard: guard + tests, value: unsettled })
      }
    }
    :calculate(function, operands) => if code.flags_of(operands, step.guard) is some(flags) {
      ways.push(Way { guard: guard + flags, value: @calculation(function, operands, 0) })
    }
    :merge(first, second) => for index, arm in [first, second] {
      if code.has_left(arm.guard) { continue }
      flags = code.flags_of([arm.value], arm.guard) else continue
      tests = if index == 1 and not are_opposed(first.guard, second.guard) {
        @failing(code, first.guard, shared_size(first.guard, step.guard))
      } else {
        code.tested(arm.guard, shared_size(arm.guard, step.guard))
      }

      if tests is some(own) {
        ways.push(Way { guard: guard + own + flags, value: @operand(arm.value) })
      }
    }
    :input(_) | :effect(_, _) => panic("only a calculation can be partly known")
  }

  ways
}

// Whether a merge's arms are for the two sides of an `if`. Otherwise the second is for all the
// rest.
fn are_opposed(first: [Test], second: [Test]) -> Bool {
  at = shared_size(first, second)
  first.get(at) is some(test) and second.get(at) == test.opposite()
}

// Tests that the edge can tell that a guard fails, given that its tests before `start` pass.
fn Printer.failing(edit self, code: AloneCode, guard: [Test], start: Size) -> Guard? {
  var cases = List<Text>(), depth = 1
  for at in start..guard.size {
    if code.has_left(guard[..at]) { break }
    fails_here = @condition([guard[at].opposite()])
    match code.presence_of(guard[at].id, guard[..at]) {
      :present => cases.push(fails_here)
      :absent => break
      :flagged(flag) => {
        cases.push("{@condition([flag])} and ({fails_here}")
        depth += 1
      }
    }
  }

  if cases.is_empty() { none } else { [@new_test("({cases.join(" or ")}{")".repeat(depth)}")] }
}

fn AloneCode.has_left(self, guard: [Test]) -> Bool { @exits.any(exit => is_inside(guard, exit)) }

fn AloneCode.presence_of(self, id: Id, guard: [Test]) -> Presence {
  if @checked_under.get(id) is some(block) and is_inside(guard, block) { return :present }
  @presence.get(id) else :present
}

// The tests that the edge has these values, or none if it never has.
fn AloneCode.flags_of(self, operands: [Operand], guard: [Test]) -> Guard? {
  var flags = List<Test>()
  for operand in operands {
    :step(id) = operand else continue
    match @presence_of(id, guard) {
      :present => {}
      :flagged(flag) => flags.push_unique(flag)
      :absent => return none
    }
  }

  flags
}

// A guard's tests from `start` on, each after any test that the edge has its condition.
fn AloneCode.tested(self, guard: [Test], start: Size) -> Guard? {
  var tests = List<Test>()
  for at in start..guard.size {
    tests.append(try @flags_of([:step(guard[at].id)], guard[..at]))
    tests.push(guard[at])
  }

  tests
}

fn AloneCode.add(edit self, guard: [Test], take text: Text) {
  @lines.push(Line { guard: @still_alone + guard, text })
}

fn AloneCode.all_lines(self, comment: Str) -> List<Line> {
  (["# {comment}"] + @setup).map(text => Line { guard: [], text }) + @lines
}
