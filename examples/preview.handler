edge store cache: text ~100
origin store articles: text ~50kb { "/tides": "The moon pulls the sea toward it." }

handler(path: text ~40) {
  let cached = cache[path]
  if cached != nil { respond 200, cached }

  let page = "<p>" ++ first(articles[path], 14) ++ "</p>"
  cache[path] = page
  respond 200, page
}

request(path: "/tides")
request(path: "/tides")
