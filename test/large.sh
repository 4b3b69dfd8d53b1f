#!/bin/sh
# Runs the built program, $PROGRAM, on handlers that are far larger than anyone would write.
set -eu

# Splits the handler whose body is on standard input, and checks its request's round trips.
expect_trips() {
  {
    echo 'origin store far: text ~2kb { "a": "a" } edge action log(text)'
    echo 'edge store near: text ~2kb { "a": "a" } origin action audit(text)'
    echo 'handler(key: text) { var x = key'
    cat
    echo 'respond 200, x } request(key: "a")'
  } > "$1"
  # Each takes a few seconds at most, so only a worse rate of growth gets near this limit.
  timeout 30 "$PROGRAM" "$1" > out || { echo "$1: exit code $?"; exit 1; }
  grep -qE "^total +$2 " out || { echo "$1: expected $2 round trips: $(tail -n 4 out)"; exit 1; }
}

# Prints a line this many times, with its number in place of each @.
repeat() {
  seq "$1" | sed "s/.*/$(echo "$2" | tr @ '&')/"
}

{ echo 'x = far[x]'; repeat 20000 'x = lower(x)'; } | expect_trips calculations 1
repeat 2000 'x = lower(far[x]) log(x)' | expect_trips stages 2,000
repeat 500 'if key == "@" { respond 200, hash(far[key]) }' | expect_trips routes 0
repeat 500 'if far[key] == "@" { log(key) respond 400, key }' | expect_trips checks 1
repeat 1200 'if key != "@" { if far[key] == "@" { respond 400, key } }' | expect_trips inner_checks 1
repeat 1200 'if key == "@" { x = key } else { if far[key] == "@" { respond 400, key } }' |
  expect_trips else_checks 1
{
  echo 'if key != "" {'
  repeat 1200 'if far[key] == "@" { respond 400, key }'
  echo '}'
  repeat 300 'far[key] = x'
} | expect_trips grouped_checks 1
repeat 500 'if key == "@" { x = far[x] log(x) }' | expect_trips branches 0
{ echo 'x = nil'; repeat 500 'x = x ?? (x ?? far[key])'; } | expect_trips fallbacks 1
{ repeat 500 'if far[x] != "@" { x = lower(x)'; repeat 500 '}'; } | expect_trips nesting 1
{ echo 'x = far[x]'; repeat 1990 '++ ""'; } | expect_trips expression 1
{
  repeat 1000 'let p@ = near[key] ?? far[key] if p@ == nil { audit(key) } x = x ++ p@'
  echo 'if (near["b"] ?? far[key]) == nil { audit(key) }'
} | expect_trips parts 1
repeat 700 'let p@ = near[key] ?? far[key] if p@ == nil { audit(key) respond 404, "" } x = x ++ p@' |
  expect_trips required_parts 0
repeat 1000 'if x == nil { x = far[key] }' | expect_trips separate_fallbacks 0
{
  echo 'origin let id = hash(key)'
  repeat 1000 'if near[x] == "@" { x = id } if x == "@" { log(id) }'
} | expect_trips marked 0
{
  echo 'central let secret = "hush" if near[key] == nil { log(release(hash(secret))) x = far[x] }'
  repeat 500 'if x == "@" { respond 200, release(sign(secret, x)) }'
} | expect_trips signed_routes 0
{
  echo 'central var long = "é1"'
  repeat 22 'long = long ++ long'
  echo 'x = release(mask(long))'
} | expect_trips long_mask 1

# Loops at the highest limit, over a list that has that many items.
items="let ids = split(\"$(repeat 199 'a,' | tr -d '\n')b\", \",\")"
each='for at, id in ids max 200'
echo "$items $each { x = x ++ (near[id] ?? far[id]) }" | expect_trips cached_items 1
echo "$items $each { log(id) x = far[id] } audit(x)" | expect_trips alternating_items 200
{
  echo "$items $each {"
  repeat 3 'if far[id] == "@" { respond 400, id } if at == 90@ { x = id break }'
  echo '} audit(x)'
} | expect_trips checked_items 1
{
  echo "$items"
  repeat 5 "$each { if far[id] == key ++ at { respond 400, id } x = x ++ id } log(x)"
} | expect_trips several_loops 5
echo "$items central let hidden = copy(ids) var is_found = false
  for id in hidden max 200 { if id == \"b\" { is_found = true break } } else {}
  if release(is_found == true) { log(key) }" | expect_trips central_items 1
echo 'for a in split(far[key], ",") max 10 { for b in split(a, ",") max 20 { x = x ++ far[b] } }' |
  expect_trips nested_items 1

# Calculations that run ahead of their conditions, and an estimate that's as large as can be.
large='let large ~2mb = near[key]'
{ echo "$large"; repeat 500 'if far[key] == "@" { respond 400, key } audit(sign("@", large))'; } |
  expect_trips hoisted_checks 1
echo "$large $items $each { if far[id] == key ++ at { respond 400, id } audit(sign(id, large)) }" |
  expect_trips hoisted_items 1
echo "$large $items if far[key] == nil { respond 400, key } x = large
  $each { if id == \"c\" { respond 400, id } x = replace(x, id, \"-\") } audit(hash(x))" |
  expect_trips hoisted_loop 1
echo "$items $each { x = before(x, \"a\") ++ \"a\" ++ after(x, \"a\") } audit(x)" |
  expect_trips doubling_estimate 1

# Replaces that wait for many conditions, and that many left sides may skip.
filled='replace(large, "b", key)'
{ echo "$large"; repeat 500 "if far[key] == \"@\" { respond 400, key } audit(hash($filled))"; } |
  expect_trips waiting_checks 1
echo "$large $items $each { if far[id] == key or $filled == id { break } audit(hash($filled)) }" |
  expect_trips waiting_items 1
{ echo "$large x = far[key]"; repeat 1990 "?? $filled"; } | expect_trips skipped_sides 1
{ echo "$large x = far[key]"; repeat 500 "?? ($filled"; repeat 500 ')'; } | expect_trips nested_sides 1

# Checks that a handler refuses a name of 1 MB for a template that has 8,000 places for it. Filling
# that in would take 8 GB, and doing so for each of 30 requests would pass the time limit.
expect_refusals() {
  template=$(repeat 8000 '{name}' | tr -d '\n')
  name=$(head -c 1000000 /dev/zero | tr '\0' n)
  {
    echo 'origin store limits: int { "ann": 100 } origin action record(text)'
    echo "handler(user: text, template: text ~50kb, name: text) { $2 }"
    for _ in $(seq 30); do echo "request(user: \"ann\", template: \"$template\", name: \"$name\")"; done
  } > "$1"
  timeout 30 "$PROGRAM" "$1" > out || { echo "$1: exit code $?"; exit 1; }
  [ "$(grep -c ' 413 "name too long"$' out)" = 30 ] || { echo "$1: $(tail -n 4 out)"; exit 1; }
}

expect_refusals checked_name '
  if length(name) > limits[user] { respond 413, "name too long" }
  record(hash(replace(template, "{name}", name)))
  respond 200, "ok"'
expect_refusals skipped_side '
  if length(name) <= 100 and contains(replace(template, "{name}", name), "Ann") { respond 200, "ok" }
  respond 413, "name too long"'
