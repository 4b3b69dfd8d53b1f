import ./interpreter
import ./lowering
import ./parser
import ./random_programs { random_program }

test "a handler's steps do what the handler does" {
  source = parser.parse(random_program(each(0..500)))
  steps = lowering.lower(source)
  var stores = Stores.of(source)
  for request in source.requests {
    effects = interpreter.run(source.handler, request, stores)
    expect run(steps, request.values, stores).effects == effects
    stores.commit(effects)
  }
}
