import ./samples

fn read(text: Str) -> Design? { json.try_decode<Plan>(text)?.restored() }

test "any design is read back as it was, whichever twigs have gone" (seed: u32, ring: Ring) {
  var design = Design { nest: samples.scatter(seed, most_twigs), ring }
  while not design.nest.twigs.is_empty() {
    expect read(json.encode(Plan.of(design))) == design
    design.nest.remove(Int(seed) % design.nest.twigs.size)
  }

  expect read(json.encode(Plan.of(design))) == design
}

const sound = `{"ring":60,"twigs":[`
  + `{"grain":0,"length":440,"bend":30,"pose":{"x":1,"y":2,"heading":90},"raised":[1]},`
  + `{"grain":7,"length":300,"bend":50,"pose":{"x":3,"y":4,"heading":0},"raised":[]}]}`

test "each limit is allowed, and nothing past it" {
  (name, now, low, high) = each(
    ("ring", 60, 40, 250),
    ("length", 440, 100, 560),
    ("bend", 30, 5, 200),
    ("x", 1, -300, 600),
    ("y", 2, -290, 290),
    ("heading", 90, 0, 359),
    ("grain", 0, 0, 19),
  )
  value = each(low - 1, low, high, high + 1)
  text = sound.replace("\"{name}\":{now}", "\"{name}\":{value}")
  expect (read(text) is not none) == (low <= value <= high)
}

test "a plan that doesn't hang together isn't read" {
  (from, to) = each((`"grain":7`, `"grain":0`), ("[1]", "[0]"), ("[1]", "[2]"), ("[1]", "[-1]"))
  expect read(sound) is not none and read(sound.replace(from, to)) is none
}

test "a twenty-first twig is refused" {
  text = json.encode(Plan.of(Design { nest: samples.scatter(1, 20), ring: 60 }))
  extra = `{"grain":0,"length":440,"bend":30,"pose":{"x":1,"y":2,"heading":90},"raised":[]},`
  expect json.try_decode<Plan>(text.replace(`"twigs":[`, `"twigs":[` + extra)) is none
}
