// The spec's rules, stated of the calls that a user makes. Each is about the calls that return.
part of scaffolds

// No item is placed twice: if two positions of top scaffolds go down to one position of a source,
// then they're the same position.
pub proof fn nothing_is_placed_twice(assembly: Assembly, a: Position, b: Position) {
  require assembly.is_top(a.name), assembly.is_top(b.name)
  claim if assembly.lift(:sources) returns down
      and down.position(a) returns :found(from_a, _)
      and down.position(b) returns :found(from_b, _)
      and from_a == from_b {
    a == b
  }

  // Nor are two of them carried to one position of any other sequence.
  claim every target: Target {
    if assembly.lift(target) returns lift
        and lift.position(a) returns :found(from_a, _)
        and lift.position(b) returns :found(from_b, _)
        and from_a == from_b {
      a == b
    }
  }

  if assembly.site(a.name, a.at) is some(site) { walk.on_top_once(assembly.forest(), site) }
}

// A position of any sequence that's carried anywhere comes back exactly, facing as it did.
pub proof fn there_and_back(assembly: Assembly, start: Position, target: Target) {
  claim if assembly.lift(target) returns out
      and assembly.lift(:sequence(start.name)) returns back
      and out.position(start) returns :found(there, direction)
      and back.position(Position(there.name, there.start)) returns again {
    is_just(again, start, direction)
  }

  if assembly.lift(target) returns out
      and assembly.lift(:sequence(start.name)) returns back
      and out.position(start) returns :found(there, direction)
      and back.position(Position(there.name, there.start)) returns again {
    comes_back(out, back, start, there, direction, again)
  }
}

// The same holds for a position that's carried to another revision.
pub proof fn across_and_back(origin: Assembly, other: Assembly, start: Position, target: Target) {
  claim if origin.lift_to(other, target) returns out
      and other.lift_to(origin, :sequence(start.name)) returns back
      and out.position(start) returns :found(there, direction)
      and back.position(Position(there.name, there.start)) returns again {
    is_just(again, start, direction)
  }

  if origin.lift_to(other, target) returns out
      and other.lift_to(origin, :sequence(start.name)) returns back
      and out.position(start) returns :found(there, direction)
      and back.position(Position(there.name, there.start)) returns again {
    comes_back(out, back, start, there, direction, again)
  }
}

// A position in a gap is never carried to a source, and every other position is.
pub proof fn only_gaps_have_no_item(assembly: Assembly, start: Position) {
  claim if assembly.site(start.name, start.at) is some(site)
      and assembly.lift(:sources) returns down
      and down.position(start) returns counterpart {
    match walk.gap_at(assembly.forest(), site) {
      some(kind) => counterpart == :gap(kind)
      none => counterpart is :found(item, _) and assembly.source_length(item.name) is not none
    }
  }

  // Whatever the target, a position that's found is in the same kind of gap as it was, or in none
  // if it was in none. And one that's in a gap isn't found in a source.
  claim every target: Target {
    if assembly.site(start.name, start.at) is some(site)
        and assembly.lift(target) returns lift
        and lift.position(start) returns :found(span, _) {
      assembly.site(span.name, span.start) is some(there)
        and walk.gap_at(assembly.forest(), there) == walk.gap_at(assembly.forest(), site)
        and (walk.gap_at(assembly.forest(), site) is none
          or assembly.source_length(span.name) is none)
    }
  }

  sources_have_no_gaps(assembly)
  if assembly.site(start.name, start.at) is some(site)
      and assembly.lift(:sources) returns down
      and down.position(start) returns counterpart {
    sources_have_every_item(assembly, site)
    if counterpart is :found(item, _) { level_zero_is_a_source(assembly, item.name) }
  }
}

// Nor is it carried to anything in another revision.
pub proof fn gaps_stay_behind(origin: Assembly, other: Assembly, start: Position, target: Target) {
  claim if origin.site(start.name, start.at) is some(site)
      and walk.gap_at(origin.forest(), site) is some(kind)
      and origin.lift_to(other, target) returns lift
      and lift.position(start) returns counterpart {
    counterpart == :gap(kind)
  }

  if origin.site(start.name, start.at) is some(site)
      and walk.gap_at(origin.forest(), site) is some(kind)
      and origin.lift_to(other, target) returns lift
      and lift.position(start) returns counterpart {
    item_is_in_its_source(origin, site)
    unfold lift.is_right(site, :forward, nth(counterpart, 0))
  }
}

// An item goes up to a top scaffold if it's placed, in the sense of the edits' claims. So one that
// went up before a flip, a move, a split or a join still does afterward.
pub proof fn what_is_placed_goes_up(assembly: Assembly, item: Position) {
  require assembly.source_length(item.name) is not none
  claim if assembly.lift(:top) returns up and up.position(item) returns counterpart {
    if assembly.places(item) { counterpart is :found(_, _) } else { counterpart == :unplaced }
  }

  if assembly.site(item.name, item.at) is some(site)
      and assembly.lift(:top) returns up
      and up.position(item) returns counterpart {
    source_shows_itself(assembly, item.name, item.at)
    prove up.finds_any(site, :top) == assembly.places(item)
    unfold up.is_right(site, :forward, nth(counterpart, 0))
  }
}

spec fn Assembly.is_top(self, name: Str) -> Bool {
  @id_named(name) is some(id) and walk.is_wanted(@forest(), id, :top)
}

spec fn is_just(counterpart: Counterpart, position: Position, direction: Direction) -> Bool {
  counterpart is :found(span, way)
    and way == direction
    and span.name == position.name
    and span.start == position.at
    and span.end == position.at + 1
}
