import scaffolds { Assembly, Counterpart, Direction, GapDescription, Part, Segment, Span }

pub const telomere = GapDescription { gap_type: "telomere", has_linkage: false, evidence: "na" }

pub fn piece(source: Str, start: Int, end: Int, direction: Direction = :forward) -> Part {
  :piece(Span(source, start, end), direction)
}

pub fn found(name: Str, start: Int, end: Int, direction: Direction = :forward) -> Counterpart {
  :found(Span(name, start, end), direction)
}

pub fn segment(name: Str, start: Int, end: Int, counterpart: Counterpart) -> Segment {
  Segment { span: Span(name, start, end), counterpart }
}

pub const source_lengths: List<(Text, Int)> = [("a", 400), ("b", 300), ("c", 200)]

pub fn three_sources() -> Assembly {
  var assembly = Assembly.new()
  for (name, length) in source_lengths { assembly.add_source(name, length) }
  assembly
}

// Three sources, in two levels of scaffolds. An arrow shows which way a part faces.
//
//     s    0 --a:0..60--> 60 (10, estimated) 70 <--b:10..50-- 110
//     chr  0 --c:0..30--> 30 (5, known) 35 <--s-- 145
pub fn sample() -> Assembly {
  var assembly = Assembly.new()
  assembly.add_source("a", 100)
  assembly.add_source("b", 50)
  assembly.add_source("c", 30)
  assembly.add_scaffold("s", [
    piece("a", 0, 60),
    :gap(10, :estimated),
    piece("b", 10, 50, :reversed),
  ])
  assembly.add_scaffold("chr", [piece("c", 0, 30), :gap(5, :known), :scaffold("s", :reversed)])
  assembly
}
