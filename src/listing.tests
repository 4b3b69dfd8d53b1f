import scan
import ./compiler
import ./effects { Effect, Stores, Target, ends_with_response }
import ./interpreter
import ./machine
import ./parser
import ./random_programs { Shape, random_program }
import ./samples {
  looping_handler, meeting_branches, program_with, replacing_handler, settled_handler,
  shrinking_handler, sized_handler,
}
import ./syntax { Expression, Request, Source, Statement }
import ./unsplit
import ./values { Value, apply }
import ./work_model { Work, work_of }

test "both halves of a read through a cache" {
  split =
    compiler.compile(parser.parse(program_with(`respond 200, upper(cache[path] ?? pages[path])`)))
  expect half(split, :edge) + half(split, :origin) == `
    edge(path, body) {
      stage 0 {
        cache_1 = cache[path]
        test_1 = cache_1 == nil
        send(test_1)  # ~1 byte
        if test_1 {
          send(path)  # ~40 bytes
        }
        if test_1 { hand_over(1) }
      }
      stage 2 {
        # From stage 1: pages_1
        if test_1 { value_1 = pages_1 } else { value_1 = cache_1 }
        respond 200, upper(value_1)
      }
    }
    origin() {
      stage 1 {
        # From stage 0: path, test_1
        if test_1 {
          pages_1 = pages[path]
          send(pages_1)  # ~5,000 bytes
        }
        hand_over(2)
      }
    }

    `
}

test "a central-only constant is only in the origin's half" {
  split = compiler.compile(
    parser.parse(program_with(`central let key = "hush" respond 200, release(sign(key, body))`))
  )
  expect half(split, :origin).contains("hush") and not half(split, :edge).contains("hush")
}

test "a marked or central-only constant stays in the origin's half, though the edge starts alone" {
  secret = each(
    `central let key = "" central let s = body ?? key ?? "hush"`,
    `central let s = path ++ "hush"`,
    `var s = "" if path == "" or keys[path] == "" { s = "hush" }`,
  )
  split = compiler.compile(
    parser.parse(
      program_with(
        `
          SECRET
          if path == "/hot" { log(release(hash(s))) }
          if path == "/cold" { log(release(hash(s))) }
          respond 200, ""
          `.replace("SECRET", secret)
      )
    )
  )
  expect split.starts_alone
  expect half(split, :origin).contains("hush") and not half(split, :edge).contains("hush")
}

test "the edge's half may show a condition inside one that it settles, but no assigned value" {
  inside = each(
    `s = "hush" if s == body { audit("") }`,
    `s = body ++ "hush" if s == body { audit("") }`,
    `s = "hush" let other = s if other == body { audit("") }`,
    `if body == "" { s = "hush" } if s == body { audit("") }`,
    `if body == "" { s = "hush" } else { s = "hush" } if s == body { audit("") }`,
    `for id in ["a"] max 2 { if s == body { audit("") } s = "hush" } else {}`,
    `central let key = "hush" if key == body { audit("") }`,
    `origin let key = body ++ "hush" if key == body { audit("") }`,
  )
  split = compiler.compile(parser.parse(program_with("""
    var s = ""
    if path == "/hot" or keys[path] == "" \{
      if body == "shown" \{ audit("") }
      {inside}
    }
    respond 200, ""
    """)))
  expect half(split, :edge).contains("shown") and not half(split, :edge).contains("hush")
}

// Runs the printed text of the halves, knowing nothing of the plan. Using a variable that a half
// hasn't computed or received is a panic, and each effect has to be in the half that it was
// declared for.
type Reader {
  source: read Source,
  site: Site = :edge,
  here: Map<Text, Value>,
  there: Map<Text, Value> = Map(),
  queue: Map<Text, Value> = Map(),
  next_stage: Int = 0,
  effects: List<Effect> = [],
  messages: List<Map<Text, Value>> = [],
  work: List<Work> = [],  // Each `replace` and `join` whose last argument isn't a literal.
}

fn Reader.run(edit self, edge: Str, origin: Str, stores: Stores) {
  while (if @site == :edge { edge } else { origin }).cut_text("\n  stage {@next_stage} ").1
      is some(rest) {
    var input = scan.new(rest, scan.Comments { line: "#" })
    @next_stage += 2
    @run_block(parser.parse_block(edit input), stores)
  }
}

fn Reader.run_block(edit self, statements: [Statement], stores: Stores) {
  for statement in statements {
    if ends_with_response(@effects) { return }
    match statement.command {
      :declare(_, _) | :repeat(_) | :leave_loop =>
        panic("a half declares nothing, and has no loops")
      :assign(name, expression) => {
        value = @evaluate(expression, stores)
        @here[name.text] = value
      }
      :call(action, [Expression { form: :variable(name), .. }]) if action.text == "send" =>
        @queue[name.text] = @here[name.text]
      :call(action, [Expression { form: :literal(:int(stage)), .. }])
          if action.text == "hand_over" => {
        for name, value in @queue { @there[name] = value }
        @messages.push(replace(edit @queue, Map()))
        swap(edit @here, edit @there)
        @next_stage = stage
        @site = @site.other()
      }
      :call(action, arguments) => _ = @perform(:call(action.text), arguments, stores)
      :write(store, key, value) => _ = @perform(:write(store.text), [key, value], stores)
      :respond(status, body) => _ = @perform(:respond, [status, body], stores)
      :branch(condition, if_true, if_false) => {
        is_true = @evaluate(condition, stores).is_true()
        @run_block(if is_true { if_true } else { if_false }, stores)
      }
    }
  }
}

fn Reader.perform(edit self, target: Target, arguments: [Expression], stores: Stores) -> Value {
  expect @site == match target {
    :read(store) | :write(store) => @source.stores[store].mark.site
    :call(action) => @source.actions[action].mark.site
    :respond => :edge
  }

  effect = Effect { target, values: arguments.map(argument => @evaluate(argument, stores)) }
  @effects.push(effect)
  stores.answer(@effects, effect)
}

fn Reader.evaluate(edit self, expression: Expression, stores: Stores) -> Value {
  match expression.form {
    :literal(value) => value
    :variable(name) => @here[name.text]
    :read(store, key) => @perform(:read(store.text), [key], stores)
    :release(inner) => {
      expect inner.form is :apply(:safe_mask, _)
      @evaluate(inner, stores)
    }
    :apply(function, arguments) => {
      first = @evaluate(arguments[0], stores)
      if function.is_settled_by(first) { return function.answer_from(first) }
      given = [first] + arguments[1..].map(argument => @evaluate(argument, stores))
      if function is :replace | :join and arguments.last()?.form is not some(:literal(_)) {
        @work.push(Work { function, arguments: given })
      }

      apply(function, given)
    }
  }
}

test "the printed halves have the handler's effects, and send the messages that are measured" {
  set_time_limit(120s)
  shape = Shape { statements: each(14, 40), is_mostly_near: each(false, true) }
  expect_halves_are_run(random_program(each(0..400), shape))
}

test "the printed halves do what's measured, with lists and loops" {
  set_time_limit(120s)
  shape = Shape { statements: each(14, 40), is_mostly_near: each(false, true), has_lists: true }
  expect_halves_are_run(random_program(each(0..400), shape))
}

test "the printed halves do what's measured, where the edge tries to do without the origin" {
  set_time_limit(120s)
  for seed in 0..2000 { expect_halves_are_run(meeting_branches(seed)) }
}

test "the printed halves do what's measured, where the edge settles a central-only condition" {
  set_time_limit(120s)
  for seed in 0..1000 { expect_halves_are_run(settled_handler(seed)) }
}

test "the printed halves do what's measured, where calculations run ahead of their conditions" {
  set_time_limit(120s)
  for seed in 0..1000 { expect_halves_are_run(shrinking_handler(seed)) }
}

test "the printed halves do what's measured, where the edge passes a result on to the origin" {
  set_time_limit(120s)
  for seed in 0..500 { expect_halves_are_run(sized_handler(seed, seed)) }
}

test "the printed halves do what's measured, where the edge stands in for a loop's stages" {
  set_time_limit(120s)
  for seed in 0..1000 { expect_halves_are_run(looping_handler(seed)) }
}

fn expect_halves_are_run(program: Str) {
  source = parser.parse(program)
  split = compiler.compile(source)
  (edge, origin) = (half(split, :edge), half(split, :origin))
  names = naming.names_for(split.plan.steps)
  stores = Stores.of(source)
  for request in source.requests {
    var reader = Reader { source, here: Map() }
    for at, field in source.handler.fields { reader.here[field.name.text] = request.values[at] }
    reader.run(edge, origin, stores)
    expect reader.site == :edge
    expect reader.effects == interpreter.run(source.handler, request, stores)
    written = work_of(source.handler, request, stores)
    expect reader.work.filter(one => not written.has(one)) == []

    whole = unsplit.run(split.plan.steps, request.values, stores)
    measured = machine.run(split, request.values, stores, proof_only(whole))
    expect reader.messages == measured.deliveries.map(delivery => {
      Map.of(delivery.message.values, ((id, value)) => (copy names[id], copy value))
    })
  }
}

// This knows nothing of how calculations are placed. It only watches what's worked out.
test "a request only works out a replace or a join that its handler gets to" {
  set_time_limit(120s)
  var done = 0
  for seed in 0..2000 {
    program = replacing_handler(seed)
    expect_halves_are_run(program)

    source = parser.parse(program)
    (steps, stores) = (compiler.compile(source).plan.steps, Stores.of(source))
    for request in source.requests {
      (work, written) = (work_in(steps, request, stores), work_of(source.handler, request, stores))
      expect (seed, work.filter(one => not written.has(one))) == (seed, [])
      done += work.size
    }
  }

  expect done > 5000
}

// The `replace`s and `join`s among the steps that are run to measure a request.
fn work_in(steps: [Step], request: Request, stores: Stores) -> List<Work> {
  values = unsplit.run(steps, request.values, stores).values
  steps.filter_map(step => {
    :calculate(function, operands) = step.operation else return none
    is_run = step.guard.all(test => values[test.id].is_true() == test.expected)
    if not (is_run and function is :replace | :join) { return none }
    Work {
      function,
      arguments: operands.map(operand => match operand {
        :constant(value) => value
        :step(id) => values[id]
      }),
    }
  })
}

test "the edge tries a request alone if the stages might take it to the origin for nothing" {
  handler = `
    origin let id = hash(body)
    var page = cache[path]
    if page == nil { page = id }
    if path == "/buy" { audit(id) }
    respond 200, page
    `
  expect half(compiler.compile(parser.parse(program_with(handler))), :edge).starts_with(`
    edge(path, body) {
      stage 0 {
        # First the edge tries the whole request by itself.
        is_alone = true
        last_done = 0
        has_page_1 = false
        page = cache[path]
        last_done = 1
        test_1 = path == "/buy"
        if test_1 {
          is_alone = false
        }
        if is_alone {
          test_2 = page == nil
          if not test_2 {
            page_1 = page
            has_page_1 = true
          }
          if not has_page_1 {
            is_alone = false
          }
        }
        if is_alone {
          respond 200, page_1
        }
        # The request needs the origin, and so goes through the stages.
        if last_done < 1 {
          page = cache[path]
        }
    `)
}

test "the edge stands in for a stage that a hit would only visit for a condition" {
  handler = `
    let page = cache[path] ?? pages[path]
    if page == nil { audit(path) }
    respond 200, page
    `
  expect half(compiler.compile(parser.parse(program_with(handler))), :edge) == `
    edge(path, body) {
      stage 0 {
        cache_1 = cache[path]
        test_1 = cache_1 == nil
        # The edge does stage 1 itself, unless the request needs the origin there.
        is_alone = true
        if test_1 {
          is_alone = false
        }
        if is_alone {
          if not test_1 {
            page = cache_1
          }
          test_2 = page == nil
          if test_2 {
            is_alone = false
          }
        }
        if not is_alone {
          send(path)  # ~40 bytes
          send(test_1)  # ~1 byte
          if not test_1 {
            send(cache_1)  # ~5,000 bytes
          }
          hand_over(1)
        }
      }
      stage 2 {
        # From stage 1: page
        respond 200, page
      }
    }

    `
}

test "the halves don't double with each further if" {
  part = each(
    `if a == nil { a = pages[path] }`,
    `if cache[a] == nil { a = id } log(a ?? "")`,
    `if (cache[a] ?? pages[a]) == nil { audit(id) }`,
    `if a != path { if (cache[a] ?? id) == "" { respond 404, a } }`,
  )
  [few, many] = [20, 40].map(count => {
    body = `origin let id = hash(body) var a = cache[path] ` + "{part} ".repeat(count)
    split = compiler.compile(parser.parse(program_with(body + `respond 200, a`)))
    (half(split, :edge) + half(split, :origin)).lines().size
  }) else panic("there are two")

  expect many < few * 3
}
