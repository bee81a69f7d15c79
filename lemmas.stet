// Takes what's proved of the trees and the labels over to a caller's names and positions.
part of scaffolds

// What the forest calls placed is what a caller finds in a top scaffold.
proof fn placed_means_shown(assembly: Assembly, position: Position) {
  spec forest = assembly.forest()
  claim assembly.places(position)
    == (assembly.names.label_of(position.name) is some(label)
      and label <= Label.max_value()
      and forest.is_placed(Item { source: Label(label), at: position.at }))

  if assembly.names.label_of(position.name) is some(label) and label <= Label.max_value() {
    item = Item { source: Label(label), at: position.at }
    if assembly.source_length(position.name) is not none
        and assembly.site(position.name, position.at) is some(site) {
      walk.shows_its_own_item(forest, site)
      walk.twin_is_in_a_scaffold(forest, site)
    }

    prove every id: Id {
      if forest.stretch(id) is some(stretch) and stretch.is_placed and stretch.items.has(item) {
        assembly.places(position)
      }
    } by {
      if forest.stretch(id) is some(stretch) and stretch.is_placed and stretch.items.has(item) {
        inside = Site { id, at: item.at - stretch.items.start }
        walk.is_in_its_source(forest, inside)
      }
    }
  }
}

// Each name has the label that it had before, and a new name has a new label.
spec fn Assembly.has_labels_of(self, before: Assembly) -> Bool {
  every name: Text {
    match before.names.label_of(name) {
      some(label) => @names.label_of(name) == label
      none => if @names.label_of(name) is some(label) {
        label >= before.names.all().size
      } else {
        true
      }
    }
  }
}

proof fn sources_are_kept(before: Assembly, after: Assembly) {
  require after.has_labels_of(before), after.layout.has_sources_of(before.layout)
  claim after.has_sources_of(before)
}

proof fn items_are_kept(before: Assembly, after: Assembly) {
  require after.has_labels_of(before), after.layout.has_sources_of(before.layout)
  require after.forest().places_same_items(before.forest())
  claim after.has_items_of(before)

  sources_are_kept(before, after)
  prove every item: Position { after.places(item) == before.places(item) } by {
    // Both sides come down to the forest's placed items, which are the same.
    placed_means_shown(before, item)
    placed_means_shown(after, item)
  }
}

// What isn't in a gap is an item, which its source has at the item's own position.
proof fn item_is_in_its_source(assembly: Assembly, site: Site) {
  spec forest = assembly.forest()

  require walk.exists(assembly.forest(), site)

  claim (assembly.item_at(site) is none) == (walk.gap_at(forest, site) is not none)
  claim (assembly.item_at(site) is none) == (forest.stretch(walk.content(forest, site).id) is none)
  claim if assembly.item_at(site) is some(item) {
    assembly.source_length(item.source) == item.source_length
      and assembly.site(item.source, item.at) is some(home)
      and walk.content(forest, home) == walk.content(forest, site)
  }

  walk.is_in_its_source(forest, site)
  if walk.item_at(forest, site) is some(item) {
    prove assembly.layout.source(item.source) is not none
  }
}

// Each position of a source shows the item that has its name and number, facing forward.
proof fn source_shows_itself(assembly: Assembly, source: Text, at: Int) {
  claim if assembly.source_length(source) is some(source_length)
      and assembly.site(source, at) is some(site) {
    assembly.item_at(site) == NamedItem { source, source_length, at }
      and not walk.is_turned(assembly.forest(), site)
  }

  if assembly.source_length(source) is not none and assembly.site(source, at) is some(site) {
    walk.shows_its_own_item(assembly.forest(), site)
  }
}

proof fn sources_have_no_gaps(assembly: Assembly) {
  claim every site: Site {
    if walk.exists(assembly.forest(), site) and assembly.forest().nodes()[site.id].in_source {
      walk.gap_at(assembly.forest(), site) is none
    }
  } by {
    if walk.exists(assembly.forest(), site) and assembly.forest().nodes()[site.id].in_source {
      walk.shows_its_own_item(assembly.forest(), site)
    }
  }
}

// No other position of the same sequence shows the item that this one does.
proof fn item_is_shown_once(assembly: Assembly, site: Site) {
  spec forest = assembly.forest()

  require walk.exists(assembly.forest(), site)

  claim every other: Site {
    if walk.exists(forest, other)
        and other.id == site.id
        and assembly.item_at(site) is some(item)
        and assembly.item_at(other) == item {
      other == site
    }
  } by {
    if walk.exists(forest, other) { item_is_in_its_source(assembly, other) }
  }

  item_is_in_its_source(assembly, site)
  walk.shown_once(forest, site)
}

// If both ways are right, then the way back ends where the way out began.
proof fn comes_back(
  out: Lift,
  back: Lift,
  start: Position,
  there: Span,
  direction: Direction,
  again: Counterpart,
) {
  require identical(back.origin, out.destination()), identical(back.destination(), out.origin)
  require (out.other is none) == (back.other is none)
  require there.end - there.start == 1, is_as_long(again, 1)
  require out.origin.site(start.name, start.at) is some(here)
    and back.goal == :sequence(here.id)
    and out.is_right(here, :forward, :found(there.name, there.start, direction))
  require back.origin.site(there.name, there.start) is some(site)
    and back.is_right(site, :forward, nth(again, 0))
  claim is_just(again, start, direction)

  if out.origin.site(start.name, start.at) is some(here)
      and back.origin.site(there.name, there.start) is some(site) {
    item_is_shown_once(out.origin, here)
    walk.shown_once(out.origin.forest(), here)
    prove out.finds(here, site, out.goal)
    prove back.finds(site, here, back.goal)
    prove back.finds_any(site, back.goal)
    prove again is :found(span, _) and out.origin.site(span.name, span.start) == here
  }
}

proof fn level_zero_is_a_source(assembly: Assembly, name: Str) {
  claim if assembly.id_named(name) is some(id)
      and walk.is_wanted(assembly.forest(), id, :level(0)) {
    assembly.source_length(name) is not none
  }
}

// Some source shows what a position does, unless that's in a gap.
proof fn sources_have_every_item(assembly: Assembly, site: Site) {
  spec forest = assembly.forest()

  require walk.exists(assembly.forest(), site)

  claim (assembly.item_at(site) is none) == (walk.gap_at(forest, site) is not none)
  claim Lift { origin: assembly, other: none, goal: :level(0) }.finds_any(site, :level(0))
    == (walk.gap_at(forest, site) is none)

  item_is_in_its_source(assembly, site)
  prove every other: Site {
    if walk.exists(forest, other) and walk.is_wanted(forest, other.id, :level(0)) {
      walk.item_at(forest, other) is not none
    }
  } by {
    walk.shows_its_own_item(forest, other)
  }
}

// Within one revision, the reason that the trees give is the one that a caller should be told.
proof fn reason_is_right(
  lift: Lift,
  here: Site,
  facing: Direction,
  landing: walk.Landing,
  reason: Counterpart,
) {
  spec forest = lift.origin.forest()

  require lift.other is none, walk.exists(lift.origin.forest(), here)
  require walk.is_missing(lift.origin.forest(), here, lift.goal, landing)
  require match (landing, reason) {
    (:gap(kind), :gap(same)) => kind == same
    (:unplaced, :unplaced) | (:elsewhere, :elsewhere) => true
    else => false
  }

  claim lift.is_right(here, facing, :missing(reason))

  item_is_in_its_source(lift.origin, here)
  walk.twin_is_in_a_scaffold(forest, here)
}

// If an item's source is the same in another revision, an answer from there is right from here.
proof fn crosses_by_its_source(
  lift: Lift,
  other: Assembly,
  here: Site,
  home: Site,
  facing: Direction,
  answer: Answer,
) {
  spec inside = Lift { origin: other, other: none, goal: lift.goal }

  require lift.other is some(revision) and identical(revision, other)
  require walk.exists(lift.origin.forest(), here), walk.exists(other.forest(), home)
  require lift.origin.item_at(here) is not none, other.item_at(home) == lift.origin.item_at(here)
  require not walk.is_turned(other.forest(), home)
  require (facing is :reversed) == walk.is_turned(lift.origin.forest(), here)
  require Lift { origin: other, other: none, goal: lift.goal }.is_right(home, facing, answer)

  claim lift.is_right(here, :forward, answer) and not lift.disagrees_at(here)

  item_is_in_its_source(other, home)
  prove every there: Site {
    lift.finds(here, there, lift.goal) == inside.finds(home, there, lift.goal)
      and lift.finds(here, there, :top) == inside.finds(home, there, :top)
  } by {
    if walk.exists(other.forest(), there) { item_is_in_its_source(other, there) }
  }

  prove lift.finds_any(here, lift.goal) == inside.finds_any(home, lift.goal)
  prove lift.finds_any(here, :top) == inside.finds_any(home, :top)
}

// A run that the trees carry down to a source shows that source's items, one after another.
proof fn run_shows_items(assembly: Assembly, spot: Spot, item: Spot, source: Text, steps: Int) {
  require assembly.id_named(source) == item.id,
    walk.is_wanted(assembly.forest(), item.id, :level(0))
  require spot.direction is :forward, walk.is_same_ahead(assembly.forest(), spot, item, steps)
  claim assembly.source_length(source) is some(source_length)
    and source_length == assembly.forest().nodes()[item.id].length
    and assembly.item_at(spot.ahead(steps))
      == NamedItem { source, source_length, at: item.ahead(steps).at }
  claim (item.direction is :reversed) == walk.is_turned(assembly.forest(), spot.ahead(steps))

  source_shows_itself(assembly, source, item.ahead(steps).at)
}

// The trees carry some positions from a spot on down to the source that has this name.
spec fn Assembly.runs_down_to(self, spot: Spot, item: Spot, source: Text, length: Int) -> Bool {
  spot.direction is :forward
    and @id_named(source) == item.id
    and walk.is_wanted(@forest(), item.id, :level(0))
    and every steps in 0..length {
      walk.exists(@forest(), spot.ahead(steps)) and walk.is_same_ahead(@forest(), spot, item, steps)
    }
}

// If the other revision doesn't have a run's source, that's the reason for all of the run.
proof fn run_has_no_source(
  lift: Lift,
  other: Assembly,
  spot: Spot,
  item: Spot,
  source: Text,
  length: Int,
) {
  require lift.other is some(revision) and identical(revision, other)
  require lift.origin.runs_down_to(spot, item, source, length), other.source_length(source) is none
  claim lift.carries_run_across(spot, :missing_source, length)

  prove every steps in 0..length {
    lift.is_right(spot.ahead(steps), :forward, :missing(:missing_source))
      and not lift.disagrees_at(spot.ahead(steps))
  } by {
    run_shows_items(lift.origin, spot, item, source, steps)
  }
}

// If it has the source, as `id` and with the same length, then what's right from there is right
// from here.
proof fn run_crosses_by_its_source(
  lift: Lift,
  other: Assembly,
  spot: Spot,
  item: Spot,
  source: Text,
  id: Id,
  counterpart: Counterpart,
  length: Int,
) {
  require lift.other is some(revision) and identical(revision, other)
  require lift.origin.runs_down_to(spot, item, source, length)
  require other.id_named(source) == id,
    other.source_length(source) == lift.origin.source_length(source)
  require Lift { origin: other, other: none, goal: lift.goal }.carries_run(
    Spot { ..item, id },
    counterpart,
    length,
  )
  claim lift.carries_run_across(spot, counterpart, length)

  spec home = Spot { ..item, id }
  prove every steps in 0..length {
    lift.is_right(spot.ahead(steps), :forward, nth(counterpart, steps))
      and not lift.disagrees_at(spot.ahead(steps))
  } by {
    run_shows_items(lift.origin, spot, item, source, steps)
    source_shows_itself(other, source, home.ahead(steps).at)
    crosses_by_its_source(
      lift,
      other,
      spot.ahead(steps),
      home.ahead(steps),
      home.direction,
      nth(counterpart, steps),
    )
  }
}

proof fn run_is_a_segment(
  lift: Lift,
  spot: Spot,
  name: Text,
  counterpart: Counterpart,
  length: Int,
) {
  require lift.origin.id_named(name) == spot.id, spot.direction is :forward
  require 1 <= length <= Int.max_value() - spot.at, lift.carries_run(spot, counterpart, length)
  require every steps in 0..length { not lift.disagrees_at(spot.ahead(steps)) }
  claim lift.carries(Segment {
    span: Span { name, start: spot.at, end: spot.at + length },
    counterpart,
  })

  claim every at in spot.at..spot.at + length { not lift.disagrees_at(Site { id: spot.id, at }) }
}

proof fn segment_is_added(
  lift: Lift,
  done: Span,
  before: [Segment],
  next: Segment,
  after: [Segment],
) {
  require lift.accounts_for(done, before), lift.carries(next), is_added(before, next, after)
  require next.span.name == done.name, next.span.start == done.end
  claim lift.accounts_for(Span { ..done, end: next.span.end }, after)
}
