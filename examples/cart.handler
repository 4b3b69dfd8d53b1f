# A cart's product names, cached at the edge. Effects keep their order, so each kind has a loop of
# its own. All the misses then share one round trip.
edge store cache: text ~2kb { "a": "Kettle", "b": "Mug" }
origin store products: text ~2kb { "a": "Kettle", "b": "Mug", "c": "Pot", "d": "Tray" }

handler(query: text ~60) {
  let ids = split(query, ",")
  var cached = []
  for id in ids max 20 { cached = append(cached, cache[id]) }

  var names = []
  for at, id in ids max 20 { names = append(names, item(cached, at) ?? products[id]) }

  for at, id in ids max 20 {
    if item(cached, at) == nil { cache[id] = item(names, at) }
  }
  respond 200, join(names, ", ")
}

request(query: "b,a,b")
request(query: "c,a,d")
request(query: "c,a,d")
