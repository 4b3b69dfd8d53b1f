# Signing in. The password digests and the signing key never leave the origin. The edge learns only
# what is released: whether the password was right, and the signature.
central store digests: text ~64 {
  "ann": "f52fbd32b2b3b86ff88ef6c490628285f482af15ddcb29541f94bcf526a3f6c7",
}
central store keys: text ~32 { "session": "a sample key, for this example only" }
central store risks: int { "ann": 90 }
edge store failures: int
edge action log(text)
origin action alert_security(text)

handler(user: text ~20, password: text ~20) {
  let name = lower(user)
  let failed = failures[name] ?? 0
  if failed >= 2 { respond 429, "too many attempts" }

  let digest = digests[name] ?? ""
  let is_right = release(digest == hash(password))
  if not is_right {
    failures[name] = failed + 1
    respond 401, "wrong name or password"
  }

  # The edge isn't told which way this goes.
  if risks[name] > 80 { alert_security(name) }

  let signature = release(sign(keys["session"], name))
  log("signed in: " ++ name)
  respond 200, name ++ "." ++ signature
}

request(user: "Ann", password: "hunter2")
request(user: "bob", password: "123456")
request(user: "bob", password: "letmein")
request(user: "bob", password: "password")
