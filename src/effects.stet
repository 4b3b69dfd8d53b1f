// What a handler does to the world, and the simulated stores that answer it.
import ./syntax { Source }
import ./values { Value }

// A read has a key, a write has a key and a value, and a response has a status and a body.
pub type Target = read(store: Text) | write(store: Text) | call(action: Text) | respond

pub data Effect { target: Target, values: List<Value> }

pub fn ends_with_response(effects: [Effect]) -> Bool {
  effects.last() is some(effect) and effect.target == :respond
}

// An effect as it's written in a program, given how its arguments are written.
pub fn Target.spell(self, arguments: [Text]) -> Text {
  match self {
    :read(store) => "{store}[{arguments[0]}]"
    :write(store) => "{store}[{arguments[0]}] = {arguments[1]}"
    :call(action) => "{action}({arguments.join(", ")})"
    :respond => "respond {arguments.join(", ")}"
  }
}

// What the stores hold between two requests, by the store's name and the key.
pub type Stores { entries: Map<(Text, Text), Value> }

pub fn Stores.of(source: Source) -> Stores {
  var entries = Map<(Text, Text), Value>()
  for name, store in source.stores {
    for key, value in store.contents { entries[(name, key)] = value }
  }

  Stores { entries }
}

// The result of an effect, which sees the writes among its request's `earlier` ones.
pub fn Stores.answer(self, earlier: [Effect], effect: Effect) -> Value {
  claim result == answer_from(self, earlier, effect)

  (:read(store), [:text(key)]) = (effect.target, effect.values) else return :nil
  for at, past in reverse earlier {
    invariant held_after(self, earlier, store, key) == held_after(self, earlier[..at], store, key)

    if past.target is :write(written)
        and written == store
        and past.values is [:text(written_key), value]
        and written_key == key {
      return value
    }
  }

  @entries.get((store, key)) else :nil
}

pub spec fn answer_from(stores: Stores, earlier: [Effect], effect: Effect) -> Value {
  if effect.target is :read(store) and effect.values is [:text(key)] {
    held_after(stores, earlier, store, key)
  } else {
    :nil
  }
}

// What a store holds under a key after these effects: the last value that was written there.
pub spec fn held_after(stores: Stores, effects: [Effect], store: Text, key: Text) -> Value {
  last = effects.last() else return stores.entries.get((store, key)) else :nil
  if last.target == :write(store) and last.values is [:text(written), value] and written == key {
    value
  } else {
    held_after(stores, effects[..effects.size - 1], store, key)
  }
}

// Keeps a finished request's writes for the next one.
pub fn Stores.commit(edit self, effects: [Effect]) {
  claim every store: Text, key: Text {
    held_after(self, [], store, key) == held_after(old self, effects, store, key)
  }

  for at, effect in effects {
    invariant every store: Text, key: Text {
      held_after(self, [], store, key) == held_after(old self, effects[..at], store, key)
    }

    if effect.target is :write(store) and effect.values is [:text(key), value] {
      @entries[(store, key)] = value
    }
  }
}
