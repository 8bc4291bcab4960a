fn key(label: Str) -> Key { Key { step: "signup", label: :named(label) } }

test "two tallies add up figure by figure" {
  var first = Tally(), second = Tally()
  first.add(key("pix"), 2)
  first.add(key("card"), 1)
  second.add(key("pix"), 5)
  second.add(key("boleto"), 7)

  first.add_all(second)
  expect first.get(key("pix")) == 7
  expect first.get(key("card")) == 1
  expect first.get(key("boleto")) == 7
  expect first.get(key("cash")) == 0
}

test "a total may pass the largest Int" {
  var tally = Tally()
  for _ in 0..3 { tally.add(key("pix"), Int.max_value()) }
  expect "{tally.get(key("pix"))}" == "27670116110564327421"
}
