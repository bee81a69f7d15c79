import scaffolds { Assembly, Part, Span }
import ./sample { piece, sample }

test "an assembly lists what was put in it" {
  assembly = sample()
  expect assembly.sources() == ["a", "b", "c"] and assembly.scaffolds() == ["s", "chr"]
  expect assembly.parts("chr") == [piece("c", 0, 30), :gap(5, :known), :scaffold("s", :reversed)]
  expect assembly.parts("s")[2] == piece("b", 10, 50, :reversed)
  expect assembly.whole("chr") == Span("chr", 0, 145)
  expect ["a", "s", "chr"].map(name => assembly.level(name)) == [0, 1, 2]
}

test "neighbors that continue each other are listed as one part" {
  var assembly = sample()
  assembly.add_scaffold("t", [
    piece("a", 60, 70),
    piece("a", 70, 80),
    piece("a", 90, 100, :reversed),
    piece("a", 80, 90, :reversed),
    :gap(1, :known),
    :gap(2, :known),
    :gap(4, :estimated),
  ])

  expect assembly.parts("t")
    == [piece("a", 60, 80), piece("a", 80, 100, :reversed), :gap(3, :known), :gap(4, :estimated)]
}

test "nothing can be placed twice" {
  var assembly = sample()
  expect assembly.add_scaffold("t", [piece("b", 5, 11)]) fails :already_placed(Span("b", 10, 11))
  expect assembly.add_scaffold("t", [
    piece("a", 80, 90),
    piece("a", 60, 81, :reversed),
  ]) fails :already_placed(Span("a", 80, 81))
  expect assembly.add_scaffold("t", [:scaffold("s", :forward)]) fails :already_placed(
    Span("s", 0, 110)
  )
  expect assembly.add_scaffold("t", [
    :scaffold("chr", :forward),
    :scaffold("chr", :reversed),
  ]) fails :already_placed(Span("chr", 0, 145))

  // Those calls placed nothing.
  assembly.add_scaffold("t", [piece("b", 0, 10), piece("a", 60, 100), :scaffold("chr", :forward)])
}

test "bad names, ranges and lengths are refused" {
  var assembly = sample()
  expect assembly.add_source("s", 1) fails :name_taken("s")
  expect assembly.add_source("d", 0) fails :bad_length(0)
  expect assembly.add_scaffold("a", [:gap(1, :known)]) fails :name_taken("a")
  expect assembly.add_scaffold("t", []) fails :would_be_empty("t")
  expect assembly.add_scaffold("t", [piece("d", 0, 1)]) fails :unknown_name("d")
  expect assembly.add_scaffold("t", [piece("chr", 0, 1)]) fails :not_a_source("chr")
  expect assembly.add_scaffold("t", [:scaffold("a", :forward)]) fails :not_a_scaffold("a")
  expect assembly.add_scaffold("t", [piece("a", 90, 101)]) fails :out_of_range(Span("a", 90, 101))
  expect assembly.add_scaffold("t", [piece("a", 90, 80)]) fails :out_of_range(Span("a", 90, 80))
  expect assembly.add_scaffold("t", [piece("b", -1, 5)]) fails :out_of_range(Span("b", -1, 5))
  expect assembly.add_scaffold("t", [piece("a", 90, 90)]) fails :bad_length(0)
  expect assembly.add_scaffold("t", [:gap(-5, :estimated)]) fails :bad_length(-5)
  expect not assembly.has("t") and not assembly.has("d")
}

test "a scaffold can be as long as an Int can count, and no longer" {
  var assembly = Assembly.new()
  assembly.add_source("a", Int.max_value())
  all = piece("a", 0, Int.max_value(), :reversed)
  expect assembly.add_scaffold("s", [all, :gap(1, :known)]) fails :too_long
  assembly.add_scaffold("s", [all])
  expect assembly.parts("s") == [all]
}
