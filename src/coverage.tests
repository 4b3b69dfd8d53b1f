// Many tests rest on the random programs, so these check that they use every part of the language.
// They go by the language's own tables, and so fail if something is added there and not to them.
import ./effects { Stores }
import ./parser
import ./random_programs { Shape, random_program }
import ./samples { steps_of }
import ./steps { Step }
import ./syntax { Mark, Source, Statement, Variable }
import ./unsplit
import ./values { Function, Type, Value }

const marks: [Str] = ["free", "edge", "origin", "central"]

// The programs of the test that runs the printed halves, which tries the fewest.
fn programs() -> List<Text> {
  List<Text>.filled_by(1600, at => {
    random_program(at / 4, Shape { statements: [14, 40][at % 2], has_lists: at % 4 >= 2 })
  })
}

// What each step is, and whether it gave a value. A nil would hide most mistakes in its arguments.
fn step_features(step: Step, value: Value, source: Source) -> List<Text> {
  var features = List<Text>()
  match step.operation {
    :calculate(function, _) => {
      features.push("{step.mark?.name else "free"} {function.name}")
      if step.is_released { features.push("release {function.name}") }
      if value != :nil { features.push("{function.name} gives a value") }
    }
    :effect(:read(name), _) => if value != :nil {
      features.push("read {source.stores[name].mark.name} {step.holds.name}")
    }
    :effect(:write(name), _) =>
      features.push("write {source.stores[name].mark.name} {source.stores[name].field.holds.name}")
    :effect(:call(name), _) => features.push("call {source.actions[name].mark.name}")
    :merge(_, _) => if value != :nil { features.push("merge {step.holds.name}") }
    :input(_) | :effect(:respond, _) => {}
  }

  features
}

test "the random programs keep every calculation under every mark, and every kind of effect" {
  set_time_limit(120s)
  var seen = Set<Text>(), wanted = List<Text>()
  for program in programs() {
    (source, steps) = (parser.parse(program), steps_of(program))
    for request in source.requests[..2] {
      for id, value in unsplit.run(steps, request.values, Stores.of(source)).values {
        seen.extend(step_features(steps[id], value, source))
      }
    }
  }

  for function in Function.all {
    wanted.push("{function.name} gives a value")
    if function.can_release { wanted.push("release {function.name}") }
    for mark in marks { wanted.push("{mark} {function.name}") }
  }

  for holds in [Type.text, Type.int, Type.bool, Type.list] {
    wanted.push("merge {holds.name}")
    for mark in Mark.all {
      wanted.push("call {mark.name}")
      for verb in ["read", "write"] { wanted.push("{verb} {mark.name} {holds.name}") }
    }
  }

  expect wanted.filter(feature => not seen.has(feature)) == []
}

fn note_statements(statements: [Statement], edit scope: Map<Text, Variable>, edit seen: Set<Text>) {
  for statement in statements {
    match statement.command {
      :declare(variable, _) => {
        scope[variable.name.text] = variable
        seen.add(
          "{variable.mark?.name else "free"} {if variable.can_change { "var" } else { "let" }}"
        )
      }
      :assign(name, _) => seen.add("{scope[name.text].mark?.name else "free"} assignment")
      :branch(_, if_true, if_false) => {
        note_statements(if_true, edit scope, edit seen)
        note_statements(if_false, edit scope, edit seen)
      }
      :repeat(repeat) => {
        seen.add("loop {repeat.index is not none} {repeat.has_else}")
        note_statements(repeat.body, edit scope, edit seen)
        note_statements(repeat.otherwise, edit scope, edit seen)
      }
      :write(_, _, _) | :call(_, _) | :respond(_, _) | :leave_loop => {}
    }
  }
}

test "the random programs have variables with every mark, and every form of if and loop" {
  set_time_limit(120s)
  var seen = Set<Text>(), scope = Map<Text, Variable>()
  texts = programs()
  for text in texts {
    note_statements(parser.parse(text).handler.body, edit scope, edit seen)
  }

  for mark in marks {
    for kind in ["let", "var", "assignment"] { expect seen.has("{mark} {kind}") }
  }

  expect seen.has_all(Set.of([
    "loop false false", "loop false true", "loop true false", "loop true true",
  ]))
  for form in [
    "break\n",
    "\{\nfor ",
    "} else if ",
    "} else \{\nrespond",
    "\{\nrespond",
    "\{\n}\n",
  ] {
    expect texts.any(text => text.contains(form))
  }
}
