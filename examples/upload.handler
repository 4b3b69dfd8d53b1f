# Uploads that are stored once. The large body is hashed at the edge, and is only sent to the origin
# if it turns out to be new.
origin store seen: bool
origin store files: text ~2mb
edge action log(text)

handler(method: text ~4, body: text ~2mb) {
  if method != "PUT" { respond 405, "use PUT" }

  let id = hash(body)
  let is_new = not seen[id]
  var status = 200
  if is_new {
    log("uploading " ++ id)
    files[id] = body
    seen[id] = true
    status = 201
  }
  respond status, "/files/" ++ id
}

request(method: "GET")
request(method: "PUT", body: "Imagine that this is a photograph of a few megabytes.")
request(method: "PUT", body: "Imagine that this is a photograph of a few megabytes.")
