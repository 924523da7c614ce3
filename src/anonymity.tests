const names: List<Name> = [
  Name { kind: :company, text: "Río Verde S.A." },
  Name { kind: :company, text: "Kuapa Co., Ltd." },
  Name { kind: :address, text: "ama@asante.example" },
  Name { kind: :company, text: "A.C.A. Ltd" },
  Name { kind: :company, text: "AG" },
  Name { kind: :company, text: "???" },
]

test "a name is found however it's typed" {
  text = each("Rio Verde asked", "as RÍO\nVERDE’s letter says", "(rio-verde)", "Río Verde S.A.")
  expect first_named(text, names) == "Río Verde S.A."
}

expect first_named("Ask Kuapa.", names) == "Kuapa Co., Ltd."
expect first_named("Ask A.C.A. today.", names) == "A.C.A. Ltd"
expect first_named("Write to Ama@Asante.example.", names) == "ama@asante.example"

test "part of a word or of a name isn't a name" {
  expect first_named(each("Cabo Verde", "a scenario, verde or not", "in bags", "?", ""), names)
    is none
}

test "a question is repeated if only its punctuation differs, or if a long one is pasted in" {
  long = "Can we deliver our first lot from Tema in May?"
  expect repeats("why jute", "Why jute?")
  expect repeats("A bidder asks: {long}", long)
  expect not repeats("Why jute and not sisal?", "Why jute?")
  expect not repeats("Can the first lot arrive in May?", long)
}
