test "labels are given in the order that names are first added" (added: List<Text>, other: Text) {
  var names = Names.new(), model = List<Text>()
  for name in added {
    model.push_unique(name)
    expect model[names.add(name)] == name
  }

  expect names.size() == model.size
  expect (names.find(other) is not none) == model.has(other)
}

test "names survive the table's growth, and an earlier copy doesn't see later ones" {
  var names = Names.new()
  _ = names.add("contig0")
  earlier = names
  for n in 0..5_000 { expect names.add("contig{n}") == Label(n) }
  for n in 0..5_000 {
    expect names.find("contig{n}") == Label(n) and names.text(Label(n)) == "contig{n}"
  }

  expect earlier.find("contig0") == 0 and earlier.find("contig1") is none
}
