// A slow, plain assembly to compare the package with. It spells out every position, and calls none
// of the package's functions.
import scaffolds {
  Counterpart, Direction, GapDescription, GapKind, Joint, Part, Placement, Span, Target,
}

pub type Cell =
  | item(Text, Int, Direction)
  | gap(GapKind, GapDescription)
  | scaffold(Text, Direction)

pub data Model { sources: Map<Text, Int> = Map(), scaffolds: Map<Text, List<Cell>> = Map() }

pub data Place { name: Text, at: Int, direction: Direction }

// One item or one position of a gap, with every sequence that shows it, from the highest down.
pub data Row { places: List<Place>, gap: GapKind? }

pub fn opposite(direction: Direction) -> Direction {
  if direction == :forward { :reversed } else { :forward }
}

pub fn facing(cells: [Cell], way: Direction) -> List<Cell> {
  if way == :forward { return cells }
  cells.reversed().map(cell => match cell {
    :item(name, at, direction) => Cell.item(name, at, opposite(direction))
    :scaffold(name, direction) => Cell.scaffold(name, opposite(direction))
    :gap(_, _) => cell
  })
}

pub fn cells_of(parts: [Part]) -> List<Cell> {
  var cells = List<Cell>()
  for part in parts {
    match part {
      :piece(span, direction) => {
        items =
          List.filled_by(span.end - span.start, n => Cell.item(span.name, span.start + n, :forward))
        cells.append(facing(items, direction))
      }
      :scaffold(name, direction) => cells.push(:scaffold(name, direction))
      :gap(length, kind) => cells.append(List.filled(length, Cell.gap(kind, GapDescription {})))
      :described_gap(length, kind, description) =>
        cells.append(List.filled(length, Cell.gap(kind, description)))
    }
  }

  cells
}

pub fn parts_in(joint: Joint) -> List<Part> {
  match joint {
    :touching => []
    :gap(length, kind) => [:gap(length, kind)]
    :described_gap(length, kind, description) => [:described_gap(length, kind, description)]
  }
}

pub fn Model.names(self) -> List<Text> { @sources.keys() + @scaffolds.keys() }

pub fn targets_in(model: Model) -> List<Target> {
  var targets: List<Target> = [:sources, :top, :level(0), :level(1), :level(2), :level(3)]
  targets + model.names().map(name => Target.sequence(name))
}

pub fn Model.cells(self, name: Str) -> List<Cell> {
  @scaffolds.get(name) else List.filled_by(@sources[name], at => Cell.item(name, at, :forward))
}

pub fn Model.width(self, cell: Cell) -> Int {
  if cell is :scaffold(name, _) { @length(name) } else { 1 }
}

pub fn Model.length(self, name: Str) -> Int { @cells(name).sum(cell => @width(cell)) }

pub fn Model.level(self, name: Str) -> Int {
  if @sources.has(name) { return 0 }
  below = @cells(name).map(cell => if cell is :scaffold(inner, _) { @level(inner) } else { 0 })
  1 + (below.max() else 0)
}

pub fn Model.parent(self, name: Str) -> Text? {
  for outer, cells in @scaffolds {
    if cells.any(cell => cell is :scaffold(inner, _) and inner == name) { return outer }
  }

  none
}

pub fn Model.placement(self, name: Str) -> Placement? {
  outer = try @parent(name)
  var start = 0
  for cell in @cells(outer) {
    end = start + @width(cell)
    if cell is :scaffold(inner, direction) and inner == name {
      return Placement { span: Span { name: outer, start, end }, direction }
    }

    start = end
  }

  panic("a scaffold is in its parent")
}

// Whether `inner` is `outer`, or is somewhere inside it.
pub fn Model.holds(self, outer: Str, inner: Str) -> Bool {
  outer == inner or (@parent(inner) is some(parent) and @holds(outer, parent))
}

// Puts other cells wherever a scaffold is placed, facing the way that it did.
pub fn Model.substitute(edit self, name: Str, others: [Cell]) {
  parent = @parent(name) else return
  @scaffolds[parent] = @cells(parent).flat_map(cell => {
    if cell is :scaffold(inner, way) and inner == name { facing(others, way) } else { [cell] }
  })
}

// Returns the index of the cell that begins at a position, or none if that's inside a cell.
pub fn Model.index_at(self, name: Str, at: Int) -> Int? {
  cells = @cells(name)
  var start = 0
  for index, cell in cells {
    if start == at { return index }
    start += @width(cell)
  }

  if start == at { cells.size } else { none }
}

// Returns the cells before a span of a scaffold, in it and after it, if it cuts none of them.
pub fn Model.around(self, span: Span) -> (List<Cell>, List<Cell>, List<Cell>)? {
  cells = try @scaffolds.get(span.name)
  (start, end) = (try @index_at(span.name, span.start), try @index_at(span.name, span.end))
  (copy cells[..start], copy cells[start..end], copy cells[end..])
}

// Nothing is placed twice, nothing is inside itself, no scaffold is empty, and no known gap is U.
pub fn Model.is_sound(self) -> Bool {
  var placed = Set<(Text, Int)>()
  for name, cells in @scaffolds {
    if cells.is_empty() { return false }
    for cell in cells {
      key = match cell {
        :item(source, at, _) => (source, at)
        :scaffold(inner, _) => (inner, 0)
        :gap(:known, description) if description.letter == :u => return false
        :gap(_, _) => continue
      }

      if placed.has(key) { return false }
      placed.add(key)
    }

    var above = @parent(name)
    for _ in 0..@scaffolds.size { above = @parent(above else break) }
    if above is not none { return false }
  }

  true
}

// The rows of a scaffold's positions, in order, from that scaffold down.
fn Model.rows_under(self, name: Str) -> List<Row> {
  var rows = List<Row>()
  for cell in @cells(name) {
    match cell {
      :item(source, at, direction) =>
        rows.push(Row { places: [Place { name: source, at, direction }], gap: none })
      :gap(kind, _) => rows.push(Row { places: [], gap: kind })
      :scaffold(inner, :forward) => rows.append(@rows_under(inner))
      :scaffold(inner, :reversed) => for row in reverse @rows_under(inner) {
        places = row.places.map(place => Place { ..place, direction: opposite(place.direction) })
        rows.push(Row { places, gap: row.gap })
      }
    }
  }

  for at in 0..rows.size {
    rows[at].places.insert(0, Place { name, at, direction: :forward })
  }

  rows
}

// A model with the row of every position of every sequence.
pub data Atlas { model: Model, rows: Map<(Text, Int), Row> }

pub fn Model.atlas(self) -> Atlas {
  var rows = Map<(Text, Int), Row>()
  for name, length in @sources {
    for at in 0..length {
      rows[(name, at)] = Row { places: [Place { name, at, direction: :forward }], gap: none }
    }
  }

  for top in @scaffolds.keys().filter(name => @parent(name) is none) {
    for row in @rows_under(top) {
      for place in row.places { rows[(place.name, place.at)] = row }
    }
  }

  Atlas { model: self, rows }
}

pub fn Atlas.row(self, name: Str, at: Int) -> read Row { @rows[(name, at)] }

pub fn Atlas.counterpart(self, name: Str, at: Int, target: Target) -> Counterpart {
  row = @row(name, at)
  own = row.places.first_where(place => place.name == name) else panic("it's in its own row")
  for index, place in row.places {
    is_wanted = match target {
      :sources => @model.sources.has(place.name)
      :top => index == 0 and @model.scaffolds.has(place.name)
      :level(level) => @model.level(place.name) == level
      :sequence(wanted) => place.name == wanted
    }

    if is_wanted {
      span = Span { name: place.name, start: place.at, end: place.at + 1 }
      return :found(span, if place.direction == own.direction { :forward } else { :reversed })
    }
  }

  if row.gap is some(kind) { return :gap(kind) }
  if row.places.size == 1 { :unplaced } else { :elsewhere }
}

// The counterpart of a position in another revision.
pub fn Atlas.across(self, name: Str, at: Int, other: Atlas, target: Target) -> Counterpart {
  down = @counterpart(name, at, :sources)
  :found(item, first_way) = down else return down
  if not other.model.sources.has(item.name) { return :missing_source }
  up = other.counterpart(item.name, item.start, target)
  :found(span, second_way) = up else return up
  :found(span, if first_way == second_way { :forward } else { :reversed })
}
