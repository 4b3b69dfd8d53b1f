// Prints one half of a split program.
import ./naming
import ./plan { Plan, Split, Stage, site_of }
import ./steps { Guard, Id, Operand, Step, Test, is_inside, shared_size }
import ./syntax { Site }
import ./values { Function }

part listing_alone

type Printer {
  plan: read Plan,
  names: List<Text>,  // Those of the steps, and then the printer's own conditions.
  taken_names: Set<Text>,
  alone_name: Text = "",  // The variable that's true until the edge finds that it needs the origin.
  is_inlined: List<Bool>,
  unless_done: Map<Id, Guard> = Map(),  // For an effect that the edge may have had when alone.
  text: Text = "",
}

// A statement, which runs if its guard holds.
data Line { guard: Guard, text: Text }

pub fn half(split: Split, site: Site) -> Text {
  plan = split.plan
  names = naming.names_for(plan.steps)
  var printer = Printer { plan, taken_names: Set.of(names), names, is_inlined: inlined_steps(plan) }

  printer.alone_name = printer.new_name("is_alone")
  inputs = plan.steps.filter_map(step => if site == :edge and step.operation is :input(_) {
    step.name
  } else {
    none
  })

  printer.add(0, "{site.name}({inputs.join(", ")}) \{")
  attempt = if site == :edge and split.starts_alone { printer.whole_attempt() } else { [] }
  for stage, lines in printer.lines_by_stage(site) {
    if site_of(stage) != site { continue }
    printer.add(1, "stage {stage} \{")
    if stage == 0 { printer.add_block(attempt, 0, 2) }
    printer.add_block(lines, 0, 2)
    printer.add(1, "}")
  }

  printer.add(0, "}")
  printer.text
}

// Flags each calculation that has no name, and whose only use is as an argument in its own stage.
fn inlined_steps(plan: Plan) -> List<Bool> {
  var uses = List.filled(plan.steps.size, 0), is_inlined = List.filled(plan.steps.size, false)
  for step in plan.steps { step.each_use((id, _) => uses[id] += 1) }
  for user, step in plan.steps {
    if step.is_and_or { continue }
    for id in step.arguments() {
      is_inlined[id] = uses[id] == 1
        and plan.steps[id].name is none
        and plan.steps[id].operation is :calculate(_, _)
        and plan.places[id].stage == plan.places[user].stage
    }
  }

  is_inlined
}

fn Printer.lines_by_stage(edit self, site: Site) -> List<List<Line>> {
  var lines = List.filled(@plan.hand_overs.size, List<Line>())
  for id, step in @plan.steps {
    if site_of(@plan.places[id].stage) != site or @is_inlined[id] { continue }
    if @statement(id) is some(text) {
      lines[@plan.places[id].stage].push(Line {
        guard: step.guard + (@unless_done.get(id) else []),
        text,
      })
    }
  }

  var sent = List.filled(lines.size, List<Id>()), copied = List.filled(lines.size + 1, List<Id>())
  for id, place in @plan.places {
    if place.send is some(send) { sent[send.stage].push(id) }
    if place.copy_at_edge is not none { copied[place.stage].push(id) }
  }

  for stage, guards in @plan.hand_overs {
    if site_of(stage) != site { continue }
    if stage > 0 and not sent[stage - 1].is_empty() {
      received = sent[stage - 1].map(id => copy @names[id]).join(", ")
      lines[stage].insert(0, Line { guard: [], text: "# From stage {stage - 1}: {received}" })
    }

    if not copied[stage + 1].is_empty() {
      lines[stage].append(@stand_in(stage + 1, copied[stage + 1], sent[stage]))
      continue
    }

    lines[stage].append(@sends(sent[stage], stage, hands_over: true))
    if not guards.is_empty() {
      lines[stage].push(Line { guard: [], text: @hand_over(guards, stage + 1) })
    }
  }

  lines
}

// Queues those of the values that the stage sends, given whether it hands over.
fn Printer.sends(self, ids: [Id], stage: Stage, hands_over: Bool) -> List<Line> {
  ids
    .filter_map(id => {
      step = @plan.steps[id]
      guard = try @plan.places[id].queued_under(step, stage, hands_over)
      Line { guard, text: "send({@names[id]})  # ~{step.size.with_noun("byte", "bytes")}" }
    })
    .sorted_by(line => line.guard)
}

fn Printer.hand_over(self, guards: [Guard], next: Stage) -> Text {
  if guards is [[]] { return "hand_over({next})" }
  conditions = guards.map(guard => if guard.size > 1 and guards.size > 1 {
    "({@condition(guard)})"
  } else {
    @condition(guard)
  })

  "if {conditions.join(" or ")} \{ hand_over({next}) }"
}

fn Printer.statement(self, id: Id) -> Text? {
  step = @plan.steps[id]
  name = @names[id]
  match step.operation {
    :input(_) => none
    :calculate(function, operands) => "{name} = {@calculation(function, operands, 0)}"
    :merge(first, second) => {
      condition = @condition(first.guard[shared_size(first.guard, step.guard)..])
      "if {condition} \{ {name} = {@operand(first.value)} } else \{ {name} = {@operand(second.value)} }"
    }
    :effect(target, operands) => {
      effect = target.spell(operands.map(operand => @operand(operand)))
      if target is :read(_) { "{name} = {effect}" } else { effect }
    }
  }
}

// An operator whose precedence is below `weakest` gets parentheses.
fn Printer.operand(self, operand: Operand, weakest: Int = 0) -> Text {
  match operand {
    :constant(value) => value.literal()
    :step(id) => if @is_inlined[id]
        and @plan.steps[id].operation is :calculate(function, operands) {
      @calculation(function, operands, weakest)
    } else {
      @names[id]
    }
  }
}

fn Printer.calculation(self, function: Function, operands: [Operand], weakest: Int) -> Text {
  spelling = function.spelling
  (precedence, text) = match function.notation {
    :call => {
      call = "{spelling}({operands.map(operand => @operand(operand)).join(", ")})"
      return if function == :safe_mask { "release({call})" } else { call }
    }
    :prefix(own) => (own, "{spelling} {@operand(operands[0], own)}")
    :infix(own) => (own, "{@operand(operands[0], own)} {spelling} {@operand(operands[1], own + 1)}")
  }

  if precedence < weakest { "({text})" } else { text }
}

fn Printer.condition(self, tests: [Test]) -> Text {
  if tests.is_empty() { return "true" }
  tests
    .map(test => if test.expected { "{@names[test.id]}" } else { "not {@names[test.id]}" })
    .join(" and ")
}

// A test of a condition that isn't a step.
fn Printer.new_test(edit self, take condition: Text) -> Test {
  @names.push(condition)
  Test { id: @names.size - 1, expected: true }
}

fn Printer.new_name(edit self, take name: Text) -> Text {
  while not @taken_names.add(name) { name.add("_") }
  name
}

fn Printer.add(edit self, indent: Int, line: Str) { @text.add("{"  ".repeat(indent)}{line}\n") }

// Turns guards back into `if`s. The first `known` tests of each are those of the enclosing blocks.
fn Printer.add_block(edit self, lines: [Line], known: Size, indent: Int) {
  var rest = lines
  while rest.first() is some(line) {
    test = line.guard.get(known) else {
      @add(indent, line.text)
      rest = rest[1..]
      continue
    }

    inside = leading_lines(rest, known, test)
    rest = rest[inside.size..]
    var tested = known + 1
    while line.guard.get(tested) is some(next)
        and leading_lines(inside, tested, next).size == inside.size {
      tested += 1
    }

    @add(indent, "if {@condition(line.guard[known..tested])} \{")
    @add_block(inside, tested, indent + 1)

    other_side = leading_lines(rest, known, test.opposite())
    if tested == known + 1 and not other_side.is_empty() {
      rest = rest[other_side.size..]
      @add(indent, "} else \{")
      @add_block(other_side, tested, indent + 1)
    }

    @add(indent, "}")
  }
}

// The first lines, as far as their guards have this test at this position.
fn leading_lines(lines: [Line], at: Size, test: Test) -> [Line] {
  lines[..lines.find_where(line => line.guard.get(at) != test) else lines.size]
}
