# Previews of articles, cached at the edge. A hit never reaches the origin. On a miss the cut
# shortens the large article at the origin, and wraps it in HTML at the edge.
edge store cache: text ~200
origin store articles: text ~50kb {
  "/tides": "The moon pulls the sea toward it, and the earth away from the sea on its far side. "
            "So most coasts have two high tides a day, about twelve and a half hours apart. "
            "When the sun lines up with the moon, the tides are at their strongest.",
}

handler(path: text ~40) {
  let cached = cache[path]
  if cached != nil { respond 200, cached }

  let article = articles[path]
  if article == nil { respond 404, "no such article" }

  let preview = first(article, 80)
  let page = "<p>" ++ preview ++ "... <a href='" ++ path ++ "/full'>Read more</a></p>"
  cache[path] = page
  respond 200, page
}

request(path: "/tides")
request(path: "/tides")
request(path: "/winds")
