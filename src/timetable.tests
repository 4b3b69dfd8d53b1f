import ./random_programs { Shape, random_program }
import ./samples { program_with, steps_of }

// The stages in which the variable x may be calculated.
fn choices(body: Str) -> List<Int> {
  steps = steps_of(program_with(body))
  id = steps.find_last_where(step => step.name == "x") else panic("there's no x")
  Timetable.new(steps).windows.allowed_stages(id)
}

fn Windows.allowed_stages(self, id: Id) -> List<Int> {
  var stages = List<Int>()
  for stage in @by_step[id].first..=@by_step[id].last {
    if @allows(id, stage) { stages.push(stage) }
  }

  stages
}

test "a calculation may run anywhere between its arguments and its uses" {
  expect choices(`let x = hash(body) audit(x) respond 200, ""`) == [0, 1]
  expect choices(`let x = hash(pages[path]) log("") audit("") respond 200, x`) == [1, 2, 3, 4]
  expect choices(`let x = pages[path] ++ body respond 200, pages[x]`) == [1]
}

test "a mark is kept, even if that takes another stage" {
  expect choices(`origin let x = hash(pages[path]) log("") audit("") respond 200, x`) == [1, 3]
  expect choices(`edge let x = pages[path] ++ body respond 200, pages[x]`) == [2]
}

test "effects on different paths share a stage" {
  expect choices(
    `if pages[path] == nil { log("") respond 404, "" } let x = pages["a"] respond 200, x`
  ) == [1]
}

test "a calculation stays out of a stage that its requests might skip" {
  expect choices(`let x = hash(cache[path] ?? pages[path]) respond 200, x`) == [2]
}

test "a calculation doesn't take an older value into a stage that the edge could stand in for" {
  parts = `
    let a = cache[path] ?? pages[path]
    if a == nil { audit("") }
    let b = cache[body] ?? pages[body]
    if b == nil { audit("") }
    `
  expect choices(parts + ` let x = a ++ b respond 200, x`) == [4]
  expect choices(parts + ` let x = hash(b) respond 200, x`) == [3, 4]
  expect choices(parts + ` audit("") let x = a ++ b respond 200, x`) == [3, 4]
}

// Then no cut can change which stages a request goes through, whatever the sizes.
test "a step only has a choice among stages that its requests reach anyway" {
  set_time_limit(120s)
  steps = steps_of(random_program(each(0..600), Shape { statements: 30 }))
  windows = Timetable.new(steps).windows
  for id in 0..steps.size {
    stages = windows.allowed_stages(id)
    expect stages.size == 1
      or stages.all(stage => windows.fixed.of_any_kind.covers(stage, steps[id].guard))
  }
}
