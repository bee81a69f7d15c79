fn found(descriptions: Descriptions, label: Label?) -> GapDescription {
  descriptions.get(label else return default_description)
}

test "two descriptions share a label only if they're equal" (a: GapDescription, b: GapDescription) {
  var descriptions = Descriptions.new()
  (first, second) = (descriptions.add(a), descriptions.add(b))
  expect found(descriptions, first) == a and found(descriptions, second) == b
  expect descriptions.add(a) == first
}

test "a type isn't confused with the start of the evidence" {
  var descriptions = Descriptions.new()
  first = descriptions.add(GapDescription { gap_type: "a b", evidence: " c" })
  expect descriptions.add(GapDescription { gap_type: "a b ", evidence: "c" }) != first
}
