// Short handlers for the tests of the compiler's later passes.
import ./lowering
import ./narrowing
import ./parser
import ./steps { Step }

const declarations = `
  edge store cache: text ~5kb { "/hot": "cached" }
  origin store pages: text ~5kb { "/hot": "stored", "/cold": "stored" }
  central store keys: text ~32 { "/hot": "secret" }
  edge action log(text)
  origin action audit(text)
  handler(path: text ~40, body: text ~100kb)
  `

// A program with this handler. Its requests are for a page that's cached, one that's only at the
// origin, and one that's nowhere.
pub fn program_with(body: Str) -> Text {
  requests = ["/hot", "/cold", "/none"].map(path => "request(path: \"{path}\", body: \"b\")")
  "{declarations} \{\n{body}\n}\n{requests.join("\n")}\n"
}

pub fn steps_of(program: Str) -> List<Step> {
  narrowing.narrow(lowering.lower(parser.parse(program)))
}
