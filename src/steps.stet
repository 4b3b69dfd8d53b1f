// A handler as the compiler sees it: a list of steps, each of which makes one value, once.
//
// There are no branches. In their place each step has a guard, which lists the conditions of the
// `if`s around it, so a step can be moved by itself.
import ./effects { Target }
import ./multipliers { GuardParts }
import ./syntax { Mark, Site }
import ./values { Function, Type, Value, type_of }

// A step's position in its list, which also stands for its value.
pub type Id = Size

pub data Test { id: Id, expected: Bool }

Test is Ordered

pub fn Test.opposite(self) -> Test { Test { id: @id, expected: not @expected } }

// A guard holds if all its tests pass. They're tried in order, outermost first, since an inner
// condition is only computed if the outer ones pass.
pub type Guard = List<Test>

pub type Operand = constant(Value) | step(Id)

pub data Arm { guard: Guard, value: Operand }

pub type Operation =
  | input(field: Size)
  | calculate(Function, List<Operand>)
  | merge(Arm, Arm)  // Where branches meet: the value of the first arm whose guard holds.
  | effect(Target, List<Operand>)

pub data Step {
  guard: Guard = [],
  operation: Operation,
  holds: Type = :any,
  size: Size = 0,
  other_sizes: List<(Id, Size)> = [],  // For each argument that it names by a size of its own.
  mark: Mark? = none,  // The compiler chooses where a step with no mark runs.
  is_released: Bool = false,  // The edge may have its value, though not that of an argument.
  // The author didn't mark this calculation. It only has a mark since it may be made from a
  // central-only value, or under a central-only condition, which some requests may do without. It
  // isn't the value of a variable that may be assigned under such a condition.
  inherits_mark: Bool = false,
  starts_pass: Bool = false,  // It's the condition of one of a loop's passes.
  is_and_or: Bool = false,  // It's a merge whose first arm ends with a test of each side.
  is_hoisted: Bool = false,  // It runs before some of the conditions that it was under are known.
  guard_parts: GuardParts = GuardParts {},  // Which of its tests a move may change.
  name: Text? = none,
  follows: List<Id> = [],  // For an effect, the latest that can come before it.
}

pub fn Step.is_effect(self) -> Bool { @operation is :effect(_, _) }
pub fn Step.is_response(self) -> Bool { @operation is :effect(:respond, _) }
pub fn Step.is_central(self) -> Bool { @mark is some(:central) }
pub fn Step.may_run_at(self, site: Site) -> Bool { (@mark?.site else site) == site }

// Whether the step needs the origin, whatever values a request gives it.
pub fn Step.is_tied_to_origin(self) -> Bool {
  not @may_run_at(:edge) and (@is_effect() or not @inherits_mark)
}

// The values that the step is made from, which leaves out its conditions.
pub fn Step.arguments(self) -> List<Id> {
  operands: List<Operand> = match @operation {
    :input(_) => []
    :calculate(_, listed) | :effect(_, listed) => listed
    :merge(first, _) if @is_and_or => return first.guard.last_items(2).map(test => test.id)
    :merge(first, second) => [first.value, second.value]
  }

  operands.filter_map(operand => if operand is :step(id) { some(id) } else { none })
}

// The size of a value that the step uses.
pub fn Step.size_of(self, id: Id, steps: [Step]) -> Size {
  @other_sizes.first_where(entry => entry.0 == id)?.1 else steps[id].size
}

// Calls `visit` with each value that the step may read, and the guard under which it does.
pub fn Step.each_use(self, visit: fn(Id, [Test])) {
  each_test(@guard, 0, visit)
  match @operation {
    :input(_) => {}
    :calculate(_, operands) | :effect(_, operands) => for operand in operands {
      if operand is :step(id) { visit(id, @guard) }
    }
    :merge(first, second) => for arm in [first, second] {
      each_test(arm.guard, shared_size(arm.guard, @guard), visit)
      if arm.value is :step(id) { visit(id, arm.guard) }
    }
  }
}

// Calls `visit` with each condition of the guard from `start` on, and the tests before it.
pub fn each_test(guard: [Test], start: Size, visit: fn(Id, [Test])) {
  for at in start..guard.size { visit(guard[at].id, guard[..at]) }
}

// The number of tests that two guards both begin with.
pub fn shared_size(one: [Test], other: [Test]) -> Size {
  claim result <= one.size and result <= other.size and one[..result] == other[..result]

  var size: Size = 0
  while size < one.size and size < other.size and one[size] == other[size] { size += 1 }
  size
}

// Keeps the tests that both guards begin with. They're known to share the first `known`.
pub fn cut_to_shared(edit guard: Guard, other: [Test], known: Size) {
  guard.truncate(known + shared_size(guard[known..], other[known..]))
}

// The guards of many early responses differ only in their last tests, so those are compared first.
pub fn is_inside(guard: [Test], block: [Test]) -> Bool {
  claim result == guard.starts_with(block)

  (block.is_empty() or guard.get(block.size - 1) == block.last()) and guard.starts_with(block)
}

// Whether the guard has all these tests, in this order, perhaps with others between them.
pub fn includes(guard: [Test], tests: [Test]) -> Bool {
  claim if result {
    every test in tests { guard.has(test) }
  }

  if is_inside(guard, tests) { return true }
  if tests.size >= guard.size { return false }

  var found: Size = 0
  for test in guard {
    invariant found <= tests.size and every at in 0..found { guard.has(tests[at]) }

    if tests.get(found) == test { found += 1 }
  }

  found == tests.size
}

// The part of a guard that the edge may know about.
pub fn public_part(steps: [Step], guard: [Test]) -> [Test] {
  guard[..guard.find_where(test => steps[test.id].is_central()) else guard.size]
}

pub fn Operand.holds(self, steps: [Step]) -> Type {
  match self {
    :constant(value) => type_of(value)
    :step(id) => steps[id].holds
  }
}

// Fewer and shorter guards, of which one holds exactly when one of these does.
pub fn simplified(take guards: List<Guard>) -> List<Guard> {
  claim every guard in result { is_covered(guard, old guards) }

  guards.sort()  // A guard is now followed by those that extend it.
  var kept = List<Guard>()
  for guard in guards {
    invariant every done in kept { is_covered(done, old guards) }

    if kept.last() is some(previous) and guard.starts_with(previous) { continue }

    var size = guard.size
    while kept.last() is some(other) and are_two_sides(other, guard[..size]) {
      size -= 1
      while kept.last() is some(inner) and inner.starts_with(guard[..size]) { _ = kept.pop() }
    }

    kept.push(guard[..size])
  }

  kept
}

// One of the guards holds whenever this one does, going by which conditions are true.
pub spec fn is_covered(guard: [Test], guards: [Guard]) -> Bool {
  every truth: List<Bool> {
    if passes(guard, truth) {
      any other in guards { passes(other, truth) }
    }
  }
}

pub spec fn passes(guard: [Test], truth: [Bool]) -> Bool {
  every test in guard { (truth.get(test.id) else false) == test.expected }
}

fn are_two_sides(one: [Test], other: [Test]) -> Bool {
  last = shared_size(one, other)
  one.size == last + 1 and other.size == last + 1 and one[last].id == other[last].id
}
