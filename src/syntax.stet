// A program as its author wrote it. Each `at` is a byte offset in the source, for messages.
import ./values { Function, Type, Value }

pub type Site = edge | origin

pub fn Site.other(self) -> Site {
  if self == :edge { :origin } else { :edge }
}

// Where the author wants something to be. What's `central` may never leave the origin.
pub table Mark | site: Site {
  edge         | :edge
  origin       | :origin
  central      | :origin
}

// What's wrong with a program.
pub data Mistake { at: Size, message: Text }

pub data Name { text: Text, at: Size }

pub data Expression { form: Form, at: Size, depth: Int }

pub type Form =
  | literal(Value)
  | variable(Name)
  | read(store: Name, key: Expression)
  | apply(Function, List<Expression>)
  | release(Expression)

// The mark and the size of a variable apply to every value that it's given.
pub data Variable { name: Name, can_change: Bool, mark: Mark?, size: Size? }

pub data Statement { command: Command, at: Size }

pub type Command =
  | declare(Variable, Expression)
  | assign(Name, Expression)
  | write(store: Name, key: Expression, value: Expression)
  | call(action: Name, arguments: List<Expression>)
  | branch(condition: Expression, if_true: List<Statement>, if_false: List<Statement>)
  | repeat(Loop)
  | leave_loop
  | respond(status: Expression, body: Expression)

// The most passes that a loop may have, counting those of the loops around it.
pub const max_passes = 200

pub type Limit = Int where 1 <= it <= max_passes

pub data Loop {
  index: Name?,
  item: Name,
  list: Expression,
  limit: Limit,
  body: List<Statement>,
  otherwise: List<Statement>,  // This runs in place of the passes, if the list is over the limit.
  has_else: Bool,              // If not, `otherwise` is the usual response.
}

// A field of the request, or what a store holds.
pub data Field { name: Name, holds: Type, size: Size? }

pub data Store { field: Field, mark: Mark, contents: Map<Text, Value> }
pub data Action { name: Name, mark: Mark, parameters: List<Type> }
pub data Handler { fields: List<Field>, body: List<Statement>, end: Size }

// A sample request, which has a value for each of the handler's fields.
pub data Request { values: List<Value> }

pub data Source {
  stores: Map<Text, Store>,
  actions: Map<Text, Action>,
  handler: Handler,
  requests: List<Request>,
}
