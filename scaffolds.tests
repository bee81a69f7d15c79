import ./tests/histories { history }

test "making and undoing the same edits again needs no more memory" {
  var assembly = Assembly.new(), capacities = List<Size>()
  assembly.add_source("a", 100)
  for _ in 0..20 {
    assembly.add_scaffold("s", [:piece(Span("a", 10, 90), :forward), :gap(10, :estimated)])
    assembly.add_scaffold("chr", [:gap(5, :known), :scaffold("s", :reversed)])
    assembly.flip(Span("s", 20, 85))
    assembly.split(Position("s", 30), "t")
    assembly.move(Span("t", 5, 15), Position("chr", 2))
    assembly.join("t", :gap(1, :known), "s")
    assembly.replace(Span("t", 1, 9), [:gap(3, :known)])
    assembly.dissolve("t")
    assembly.dissolve("chr")
    capacities.push(assembly.layout.forest.capacity())
  }

  expect capacities[19] == capacities[1]
}

test "every edit leaves the trees balanced" (seed: u32) {
  for twins in history(seed, 80) {
    forest = twins.assembly.layout.forest
    for id in 0..forest.capacity() {
      :pair(left, right) = forest.node(Id(id)).shape else continue
      expect (Int(forest.node(left).height) - Int(forest.node(right).height)).abs() <= 1
    }
  }
}

test "a problem says what's wrong in words" {
  expect "{Problem.already_placed(Span("a", 5, 9))}" == "a:5..9 is already placed"
  expect "{Problem.inside_scaffold(Position("s", 4))}"
    == "the edit would cut s, which has to be split at 4 first"
}

expect "{Counterpart.found(Span("a", 5, 9), :reversed)}" == "a:5..9, reversed"

test "gaps are joined by what they are, whichever case each is written as" {
  plain = Part.gap(1, :known)
  described = Part.described_gap(1, :known, default_description)
  joined = joined_part(each(plain, described), each(plain, described)) else panic("they're alike")
  expect joined.view() is :gap(gap)
    and (gap.length, gap.kind) == (2, :known)
    and gap.description == default_description
}
