// Long sequences that are assembled in levels, from forward or reversed pieces of shorter ones and
// the gaps between them.
//
// An Assembly holds names and coordinates, and never the items themselves. Positions count from 0,
// and a range includes its start but not its end.

pub module

// Start here. This module and its parts, which are the other files of this folder, speak of a
// caller's names and positions, and check each call. core/ does the work, on labels and trees. Its
// forest.stet says what the trees are, walk.stet reads them, and layout.stet edits them.
//
// The proofs have the same two layers. A file with "meaning" in its name defines the words that
// claims use, and one with "lemmas" has the steps that their proofs need. Those in core/ are about
// trees, and those here take the results over to names and positions. laws.stet has the spec's
// rules.
part problem, gaps, placing, listing, lift, edits, joins, distance, features
part meaning, lift_meaning, lemmas, laws
part agp_problem, agp_lines, agp_reading, agp_writing, agp_archive

import graph
import ./core/forest { Forest, Id, Item, Node }
import ./core/layout { Layout, Placing }
import ./core/names { Label, Names }
import ./core/terms { default_description }
import ./core/walk { Goal, Range, Site, Spot }

pub type Direction = terms.Direction
pub type GapKind = terms.GapKind
pub type GapLetter = terms.GapLetter
pub type GapDescription = terms.GapDescription

// A range of a source or a scaffold.
pub data Span { name: Text, start: Int, end: Int }

pub fn Span.new(take name: Text, start: Int, end: Int) -> Span { Span { name, start, end } }

Span is Shown {
  fn text(self) -> Text { "{@name}:{@start}..{@end}" }
}

// One position of a source or a scaffold.
pub data Position { name: Text, at: Int }

pub fn Position.new(take name: Text, at: Int) -> Position { Position { name, at } }

Position is Shown {
  fn text(self) -> Text { "{@name}:{@at}" }
}

// What a scaffold is made of.
pub type Part =
  // A range of a source.
  | piece(Span, Direction)
  // The whole of a smaller scaffold. Later edits to that one show in the larger one.
  | scaffold(Text, Direction)
  // A number of positions that hold no items, with the default description.
  | gap(Int, GapKind)
  // A gap with a description of its own. If that's the default, it's listed as a `:gap`.
  | described_gap(Int, GapKind, GapDescription)

// One revision: the sources, and how they're placed in scaffolds. The two share one set of names.
pub type Assembly { names: Names, layout: Layout }
  // Everything is in a source or a scaffold, and no edit has left a part behind.
  claim @layout.forest.is_tidy()
  // Every source has a name.
  claim every label: Label {
    if @layout.source(label) is not none { label < @names.all().size }
  }
  // An edit that's refused changes nothing.
  claim every pub method {
    if fails { identical(self, old self) }
  }
  // No edit removes or resizes a source.
  claim every pub method {
    every name: Text {
      if (old self).source_length(name) is some(length) { @source_length(name) == length }
    }
  }

pub fn Assembly.new() -> Assembly { Assembly { names: Names.new(), layout: Layout.new() } }

// Returns the assembly as it is now. The two share their memory, and either can be edited without
// changing the other.
pub fn Assembly.revision(self) -> Assembly { self }

pub fn Assembly.add_source(edit self, name: Str, length: Int) fails Problem {
  claim if succeeds { @source_length(name) == length }

  @check_unused(name)
  if length < 1 { fail Problem.bad_length(length) }
  @layout.add_source(@names.add(name), length)
}

pub fn Assembly.add_scaffold(edit self, name: Str, parts: [Part]) fails Problem {
  @check_unused(name)
  if parts.is_empty() { fail Problem.would_be_empty(name) }
  placings = @check_parts(parts).placings
  @layout.add_scaffold(@names.add(name), placings)
}

pub fn Assembly.has(self, name: Str) -> Bool { @find(name) is not none }

// The names of the sources, in the order that each name was first used.
pub fn Assembly.sources(self) -> List<Text> { @names_where(node => node.in_source) }

// The names of the scaffolds of every level, in the order that each name was first used.
pub fn Assembly.scaffolds(self) -> List<Text> { @names_where(node => not node.in_source) }

// The span that covers all of a sequence.
pub fn Assembly.whole(self, name: Str) -> Span fails Problem {
  Span(name, 0, @node_named(name).length)
}

// A source is at level 0, and a scaffold is one level above the highest thing in it.
pub fn Assembly.level(self, name: Str) -> Int fails Problem {
  claim succeeds == (@id_named(name) is not none)
  claim if succeeds {
    @id_named(name) is some(id) and walk.is_wanted(@forest(), id, :level(result))
  }

  walk.level_of(@node_named(name))
}

fn Assembly.find(self, name: Str) -> Label? {
  label = try @names.find(name)
  if @layout.find(label) is none { none } else { label }
}

fn Assembly.find_source(self, name: Str) -> Id? {
  claim result == if @source_length(name) is none { none } else { @id_named(name) }

  id = try @layout.find(try @names.find(name))
  if @node(id).in_source { id } else { none }
}

fn Assembly.label_of(self, name: Str) -> Label { @find(name) else fail Problem.unknown_name(name) }

fn Assembly.scaffold_label(self, name: Str) -> Label {
  label = @label_of(name)
  if @layout.node_of(label).in_source { fail Problem.not_a_scaffold(name) }
  label
}

// Returns the label of the span's sequence, if the span is inside it.
fn Assembly.check_span(self, span: Span) -> Label {
  label = @label_of(span.name)
  if not 0 <= span.start <= span.end <= @layout.node_of(label).length {
    fail Problem.out_of_range(span)
  }

  label
}

fn Assembly.spot_of(self, position: Position) -> Spot {
  id = @layout.id_of(@label_of(position.name))
  if not 0 <= position.at < @node(id).length { fail Problem.no_such_position(position) }
  Spot { id, at: position.at }
}

fn Assembly.check_unused(self, name: Str) {
  if @has(name) { fail Problem.name_taken(name) }
}

fn Assembly.node(self, id: Id) -> read Node { @layout.forest.node(id) }

fn Assembly.node_named(self, name: Str) -> Node { @layout.node_of(@label_of(name)) }

fn Assembly.name_of(self, sequence: Id) -> Str {
  claim @id_named(result) == sequence

  :sequence(label, _) = @node(sequence).shape else panic("only a sequence has a name")
  @names.text(label)
}

// The span of `length` positions that begins at a spot in a sequence, and runs the way it faces.
fn Assembly.span_from(self, spot: Spot, length: Int) -> Span {
  claim @id_named(result.name) == spot.id and result.end - result.start == length
  claim spot.at == if spot.direction is :forward { result.start } else { result.end - 1 }

  start = if spot.direction is :forward { spot.at } else { spot.at + 1 - length }
  Span(@name_of(spot.id), start, start + length)
}

fn Assembly.names_where(self, matches: fn(Node) -> Bool) -> List<Text> {
  var found = List<Text>()
  for number in 0..@names.size() {
    label = Label(number)
    if @layout.find(label) is some(id) and matches(@node(id)) { found.push(@names.text(label)) }
  }

  found
}
