// Says what a caller's names and positions stand for, for the claims in the other parts. None of
// this is compiled, and it calls none of the code that those claims judge.
part of scaffolds

spec fn Assembly.forest(self) -> Forest { @layout.forest }

// The sequence that has a name.
spec fn Assembly.id_named(self, name: Str) -> Id? {
  @layout.sequence_with(try @names.label_of(name))
}

// A position of the sequence that has a name, if there's such a position.
spec fn Assembly.site(self, name: Str, at: Int) -> Site? {
  site = Site { id: try @id_named(name), at }
  if walk.exists(@forest(), site) { site } else { none }
}

spec fn Assembly.has_position(self, position: Position) -> Bool {
  @site(position.name, position.at) is not none
}

spec fn Assembly.has_span(self, span: Span) -> Bool {
  @id_named(span.name) is some(id)
    and @forest().nodes().get(id) is some(node)
    and 0 <= span.start <= span.end <= node.length
}

// Whether `top` is in a top scaffold, and shows the same item or part of a gap as the position.
spec fn Assembly.is_on_top(self, position: Position, top: Site) -> Bool {
  @site(position.name, position.at) is some(site)
    and walk.exists(@forest(), top)
    and walk.is_wanted(@forest(), top.id, :top)
    and walk.content(@forest(), top) == walk.content(@forest(), site)
}

// The length of the source that has a name.
spec fn Assembly.source_length(self, name: Str) -> Int? {
  heading = try @forest().heading(try @id_named(name))
  if heading.is_source { heading.length } else { none }
}

// Whether a position is one of a source, whose item some top scaffold shows.
spec fn Assembly.places(self, item: Position) -> Bool {
  @source_length(item.name) is not none
    and @site(item.name, item.at) is some(site)
    and walk.is_in_a_scaffold(@forest(), site)
}

// The same sources are there, with the same lengths.
spec fn Assembly.has_sources_of(self, before: Assembly) -> Bool {
  every name: Text { @source_length(name) == before.source_length(name) }
}

// Each source is still there, with the same length, though there may be new ones.
spec fn Assembly.keeps_sources_of(self, before: Assembly) -> Bool {
  every name: Text {
    if before.source_length(name) is some(length) { @source_length(name) == length }
  }
}

// The same items of the same sources are in scaffolds, so none has been lost or gained.
spec fn Assembly.has_items_of(self, before: Assembly) -> Bool {
  @has_sources_of(before) and every item: Position { @places(item) == before.places(item) }
}

// The length of a piece or a gap. Neither flat parts nor a text's lines include a `:scaffold`.
spec fn length_of(part: Part) -> Int {
  match part {
    :piece(span, _) => span.end - span.start
    :gap(length, _) | :described_gap(length, _, _) => length
    :scaffold(_, _) => 0
  }
}

// An item, as two revisions can both speak of it.
spec data NamedItem { source: Text, source_length: Int, at: Int }

// The item that a position shows, or none in a gap.
spec fn Assembly.item_at(self, site: Site) -> NamedItem? {
  item = try walk.item_at(@forest(), site)
  source = try @names.all().get(item.source)
  NamedItem { source, source_length: try @source_length(source), at: item.at }
}
