// Gives each name a number, its label. It's a hash table on shared lists, since a Map would be
// copied whole for each revision.
import xxh
import ./shared_list { SharedList }

pub type Label = u32

// Labels count up from 0, and a name keeps its label for good.
pub type Names {
  texts: SharedList<Text>,
  slots: Slots,
  // The slots that will take over, and how many labels they have so far. They're filled a little
  // with each name, since every branch of a revision would have to repeat a whole rebuild.
  larger: Slots,
  copied: Size,
}
  claim are_distinct(@texts.items)
  claim @slots.indexes(@texts.items, @texts.size)
  claim @larger.indexes(@texts.items, @copied)
  claim @larger.labels.size == 2 * @slots.labels.size
  // At least half of the slots stay empty until the larger ones catch up, so a search always ends.
  claim 2 * (@texts.size + max(@texts.size - @copied, 1)) <= @slots.labels.size

// `places` says which slot has each label.
type Slots { labels: SharedList<Label?>, places: ProofOnly<List<Size>> }

pub fn Names.new() -> Names {
  Names { texts: SharedList.new(), slots: Slots.empty(2), larger: Slots.empty(4), copied: 0 }
}

pub fn Names.size(self) -> Size { @texts.size }

// The names, in the order of their labels.
pub spec fn Names.all(self) -> [Text] { @texts.items }

pub spec fn Names.label_of(self, name: Str) -> Int? { @all().find_where(text => text == name) }

pub fn Names.text(self, label: Label) -> Str {
  claim label < @all().size and result == @all()[label]

  @texts.get(label)
}

pub fn Names.find(self, name: Str) -> Label? {
  claim if result is some(label) { @label_of(name) == label } else { @label_of(name) is none }

  @slots.labels.get(@slots.slot_for(@texts, name))
}

// Returns the name's label, which is a new one if it has none yet.
pub fn Names.add(edit self, name: Str) -> Label {
  claim result < @all().size and @all()[result] == name
  claim @all() == (old self).all() or @all() == (old self).all() + [name]

  if @find(name) is some(known) { return known }
  label = Label(@texts.size)
  @texts.push(name)
  @slots.add(@texts, label)

  // At two labels for each new one, the larger slots catch up just as the names have doubled.
  for _ in 0..min(2, @texts.size - @copied) {
    @larger.add(@texts, Label(@copied))
    @copied += 1
  }

  if @copied == @texts.size {
    next = Slots.empty(@larger.labels.size * 2)
    @slots = replace(edit @larger, next)
    @copied = 0
  }

  label
}

fn Slots.empty(size: Size) -> Slots {
  Slots { labels: SharedList.filled(size, none), places: proof_only([]) }
}

fn Slots.add(edit self, texts: SharedList<Text>, label: Label) {
  proved require are_distinct(texts.items) and @indexes(texts.items, label)
  claim @indexes(texts.items, label + 1)

  slot = @slot_for(texts, texts.get(label))
  @labels.set(slot, label)
  @places = proof_only(@places + [slot])
}

// Returns the slot that has the name, or else the empty one where it belongs.
fn Slots.slot_for(self, texts: SharedList<Text>, name: Str) -> Size {
  claim result < @labels.size and @is_reached(texts.items, name, result)
  claim if @labels.items[result] is some(label) {
    label < texts.size and texts.items[label] == name
  }

  var slot = Size(xxh.xxh64(name) % u64(@labels.size))
  while @labels.get(slot) is some(label) and texts.get(label) != name {
    // Every slot that has been passed has some other name.
    invariant slot < @labels.size and @is_reached(texts.items, name, slot)

    slot = (slot + 1) % @labels.size
  }

  slot
}

// The rest of this file says what the claims on Names mean, and is never compiled.

spec fn are_distinct(texts: [Text]) -> Bool {
  every j in 0..texts.size {
    every i in 0..j { texts[i] != texts[j] }
  }
}

// The slots have just the first `count` labels, each where a search for its name would find it.
spec fn Slots.indexes(self, texts: [Text], count: Int) -> Bool {
  @places.size == count
    and count <= texts.size
    and every held in @labels.items {
      if held is some(label) { label < count }
    }
    and every label, slot in @places {
      @labels.items.get(slot) is some(some(held))
        and held == label
        and @is_reached(texts, texts[label], slot)
    }
}

// A search for the name gets as far as this slot, since each one on the way has some other name.
spec fn Slots.is_reached(self, texts: [Text], name: Str, slot: Int) -> Bool {
  if @labels.size == 0 { return false }
  first = xxh.xxh64(name) % @labels.size
  every passed, held in @labels.items {
    if (if first <= slot { first <= passed < slot } else { first <= passed or passed < slot }) {
      held is some(label) and label < texts.size and texts[label] != name
    }
  }
}
