// Runs the sample requests, and describes what passed between the halves.
import unicode
import ./compiler { do_what_it_says }
import ./effects { Effect, Stores }
import ./interpreter
import ./machine { Delivery, Run }
import ./meaning
import ./naming
import ./plan { Split, site_of }
import ./syntax { Handler, Request, Source }
import ./unsplit
import ./values { Value }

// Each request sees the writes of those before it.
pub fn run_samples(source: Source, split: Split) -> List<Run> {
  proved require do_what_it_says(split.plan.steps, source.handler)

  var stores = Stores.of(source), runs = List<Run>()
  for request in source.requests {
    run = run_request(source.handler, split, request, stores)
    stores.commit(run.effects)
    runs.push(run)
  }

  runs
}

fn run_request(handler: Handler, split: Split, request: Request, stores: Stores) -> Run {
  proved require do_what_it_says(split.plan.steps, handler)

  // The halves have the effects that the handler's text gives this request, in the same order.
  claim result.effects == meaning.effects_of(handler, request.values, stores)
  claim result.effects == interpreter.run(handler, request, stores)

  whole = unsplit.run(split.plan.steps, request.values, stores)

  // So the comparison below can't fail. It's kept because the report says that it was made.
  prove whole.effects == meaning.effects_of(handler, request.values, stores)
  if whole.effects != interpreter.run(handler, request, stores) {
    panic("the handler's steps don't do what the handler does")
  }

  machine.run(split, request.values, stores, proof_only(whole))
}

// A table with a row for each request.
pub fn summary(runs: [Run]) -> Text {
  var rows: List<List<Text>> = [
    ["request", "round trips", "bytes to origin", "bytes to edge", "response"],
  ]
  for index, run in runs {
    response = run.effects.last() else panic("a handler responds")
    rows.push(
      traffic_row("{index + 1}", runs[index..=index]) + [response.values.map(shortened).join(" ")]
    )
  }

  rows.push(traffic_row("total", runs))
  unicode.format_table(rows, [:left, :right, :right, :right])
}

fn traffic_row(label: Str, runs: [Run]) -> List<Text> {
  [
    label,
    runs.sum(run => run.round_trips()).with_commas(),
    runs.sum(run => run.bytes_to(:origin)).with_commas(),
    runs.sum(run => run.bytes_to(:edge)).with_commas(),
  ]
}

const shown_characters = 40

fn shortened(value: Value) -> Text {
  if value is :text(text) and text.char_count() > shown_characters {
    Value.text(text.first_chars(shown_characters)).literal() + "..."
  } else {
    value.literal()
  }
}

// Every effect and message of each request, in order and in full.
pub fn timelines(source: Source, split: Split, runs: [Run]) -> Text {
  names = naming.names_for(split.plan.steps)
  var text = ""
  for index, run in runs {
    var fields = List<Text>()
    for at, value in source.requests[index].values {
      fields.push("{source.handler.fields[at].name.text}: {value.literal()}")
    }

    text.add("request {index + 1} ({fields.join(", ")})\n")
    var shown = 0
    for delivery in run.deliveries {
      text.add(effect_lines(run.effects[shown..delivery.effects_before]))
      text.add(message_line(delivery, names))
      shown = delivery.effects_before
    }

    text.add("{effect_lines(run.effects[shown..])}\n")
  }

  text
}

fn effect_lines(effects: [Effect]) -> Text {
  effects
    .map(effect => "  {effect.target.spell(effect.values.map(value => value.literal()))}\n")
    .join("")
}

fn message_line(delivery: Delivery, names: [Text]) -> Text {
  receiver = site_of(delivery.message.stage)
  values = delivery.message.values.map(((id, value)) => "{names[id]} = {value.literal()}")
  contents = if values.is_empty() { "no values" } else { values.join(", ") }
  "  == {receiver.other().name} to {receiver.name}, {delivery.size.with_commas()} bytes: {contents}\n"
}
