// Fills in templates at random, for the handlers of samples.tests.
import random

pub type Filler { rng: random.Rng, names: Int = 0 }

pub fn Filler.new(seed: Int) -> Filler { Filler { rng: random.new(seed) } }

pub fn Filler.below(edit self, limit: Int) -> Int { @rng.below(limit) }

pub fn Filler.pick(edit self, choices: [Str]) -> Text { choices[@below(choices.size)] }

// Each word in capitals is a hole. `parts` lists what may go in one, given how many templates it's
// inside, and the part that's picked is a template too. A hole that has no parts is left as it is.
//
// N is a name that's new in each template, and I is the item of the innermost loop, or else `path`.
pub fn Filler.fill(
  edit self,
  template: Str,
  parts: fn(Str, Int) -> [Str],
  depth: Int = 0,
  outer_item: Str = "path",
) -> Text {
  @names += 1
  name = "n{@names}"
  item: Text = if template.starts_with("for") { name } else { outer_item }
  var text = ""
  for letters in template.bytes.chunks_by(byte => byte is 'A'..='Z') {
    word = letters.utf8() else panic("capitals are whole characters")
    choices = parts(word, depth)
    text.add(match word {
      "N" => name
      "I" => item
      _ if choices.is_empty() => word
      else => @fill(choices[@below(choices.size)], parts, depth + 1, item)
    })
  }

  text
}

// Fills in just one kind of hole.
pub fn Filler.fill_each(edit self, template: Str, wanted: Str, choices: [Str]) -> Text {
  @fill(template, (hole, _) => if hole == wanted { choices } else { [] })
}

test "holes are filled in turn, with a new name for each template and the innermost item" {
  var filler = Filler.new(0)
  text = filler.fill("log(I) BODY KEPT", (hole, depth) => match hole {
    "BODY" => if depth < 2 { ["for N in ids \{ BODY }"] } else { ["let N = I"] }
    else => []
  })

  expect text == "log(path) for n2 in ids \{ for n3 in ids \{ let n4 = n3 } } KEPT"
}
