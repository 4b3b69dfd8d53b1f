// What `mask` gives, and what releasing one shows the edge.
import server/scenarios { run_command }
import ../main { expect_mistake, expect_report, with_tool }
import ../runs { expect_no_needless_trip, runs_of, trips_of }
import ../samples { meeting_branches, program_with }

// A handler that responds with this expression, which starts at 4:16.
fn card_page(body: Str) -> Text {
  `
    central store cards: text ~16 { "ann": "4242424242424242" }

    handler(user: text ~20) {
      respond 200, BODY
    }
    `.replace("BODY", body)
}

const pins = `
  central store mask: text ~4 { "ann": "7391" }
  central action check(text)

  handler(user: text ~20) {
    let pin = mask[user]
    check(mask(pin))
    let shown = release(mask(pin))
    respond 200, shown
  }

  request(user: "ann")
  `

test "a mask counts characters as length does, and takes no round trip" with scenarios {
  handler = `
    edge action log(text)

    handler(number: text ~20) {
      log(mask(number))
      respond 200, "length " ++ (length(mask(number)) ?? 0)
    }

    request(number: "4242424242424242")
    request(number: "12345")
    request(number: "555-0142")
    request(number: "4000 0566 55 56")
    request(number: "Zoë Müller-Süß")
    request()
    `
  printed = `
    request 1 (number: "4242424242424242")
      log("************4242")
      respond 200, "length 16"

    request 2 (number: "12345")
      log("*2345")
      respond 200, "length 5"

    request 3 (number: "555-0142")
      log("****0142")
      respond 200, "length 8"

    request 4 (number: "4000 0566 55 56")
      log("***********5 56")
      respond 200, "length 15"

    request 5 (number: "Zoë Müller-Süß")
      log("**********-Süß")
      respond 200, "length 14"

    request 6 (number: nil)
      log(nil)
      respond 200, "length 0"

    request  round trips  bytes to origin  bytes to edge  response
    1                  0                0              0  200 "length 16"
    2                  0                0              0  200 "length 5"
    3                  0                0              0  200 "length 8"
    4                  0                0              0  200 "length 15"
    5                  0                0              0  200 "length 14"
    6                  0                0              0  200 "length 0"
    total              0                0              0
    `
  with_tool(() => expect_report(handler, printed, options: "--trace"))
}

test "a variable or an action can be called mask too" with scenarios {
  handler = `
    edge store phones: text ~12 { "ann": "555-0142", "bob": "020 7946 0958" }
    edge action mask(text)

    handler(users: text ~40) {
      var shown = []
      for user in split(users, ",") max 5 {
        let mask = mask(phones[user]) ?? "none"
        mask(mask)
        shown = append(shown, mask)
      }
      respond 200, join(shown, ", ")
    }

    request(users: "bob,cy,ann")
    `
  printed = `
    request 1 (users: "bob,cy,ann")
      phones["bob"]
      mask("*********0958")
      phones["cy"]
      mask("none")
      phones["ann"]
      mask("****0142")
      respond 200, "*********0958, none, ****0142"

    request  round trips  bytes to origin  bytes to edge  response
    1                  0                0              0  200 "*********0958, none, ****0142"
    total              0                0              0
    `
  with_tool(() => expect_report(handler, printed, options: "--trace"))
}

test "a mask takes one text, and is central-only if that is" with scenarios {
  with_tool(() => {
    expect_mistake(card_page("mask(4242424242)"), "4:21: expected text, but this is int")
    expect_mistake(card_page("mask(user, 4)"), "4:16: expected 1 argument, but this has 2")
    expect_mistake(
      card_page("mask(cards[user])"),
      "4:3: this runs at the edge, so it can't depend on a central-only value",
    )
  })
}

// ## Releasing a mask

test "the edge gets the released mask of a card's number in one round trip" with scenarios {
  handler = `
    central store cards: text ~16 { "ann": "4242424242424242", "bob": "378282246310005" }

    handler(user: text ~20) {
      if user == nil { respond 401, "sign in" }
      let shown = release(mask(cards[user]))
      respond 200, "we'll charge " ++ (shown ?? "no card")
    }

    request(user: "ann")
    request(user: "bob")
    request(user: "cy")
    request()
    `
  printed = `
    request  round trips  bytes to origin  bytes to edge  response
    1                  1               18             25  200 "we'll charge ************4242"
    2                  1               18             24  200 "we'll charge ***********0005"
    3                  1               17              8  200 "we'll charge no card"
    4                  0                0              0  401 "sign in"
    total              3               53             57
    `
  with_tool(() => expect_report(handler, printed))
}

test "a PIN's released mask is all stars, though the origin's own is the PIN" with scenarios {
  printed = `
    request 1 (user: "ann")
      == edge to origin, 12 bytes: user = "ann"
      mask["ann"]
      check("7391")
      == origin to edge, 13 bytes: shown = "****"
      respond 200, "****"

    request  round trips  bytes to origin  bytes to edge  response
    1                  1               12             13  200 "****"
    total              1               12             13
    `
  with_tool(() => {
    expect_report(pins, printed, options: "--trace")
    origin = run_command("- --only origin", input: pins).stdout
    expect origin.contains("check(mask(pin))") and origin.contains("shown = release(mask(pin))")
  })
}

test "the mistake that lists what can be released names mask" with scenarios {
  with_tool(() => {
    expect_mistake(
      card_page("release(first(cards[user], 6))"),
      "4:16: only a comparison, a `hash`, a `sign` or a `mask` can be released",
    )
  })
}

test "a released mask is the same whichever half works it out" {
  runs = runs_of(
    program_with(`respond 200, release(mask(first(cache[path], 4) ?? first(keys["/hot"], 3)))`)
  )
  expect runs.map(run => (run.round_trips(), run.effects.last()?.values[1].literal()))
    == [(0, `"****"`), (1, `"***"`), (1, `"***"`)]
}

test "releasing a mask takes the round trips that releasing a hash does" {
  set_time_limit(120s)
  var compared = 0
  for seed in 0..1500 {
    // With no writes and no two secrets compared, a mask and a hash lead to the same branches.
    hashing = meeting_branches(seed)
    if ["] = ", " and ", " or "].any(part => hashing.contains(part)) { continue }
    if not hashing.contains("release(hash(") { continue }

    masking = hashing.replace("release(hash(", "release(mask(")
    expect trips_of(masking) == trips_of(hashing)
    _ = expect_no_needless_trip(masking)
    compared += 1
  }

  expect compared > 200
}
