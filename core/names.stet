// Gives each name a number, its label. It's a hash table on shared lists, since a Map would be
// copied whole for each revision.
import xxh
import ./shared_list { SharedList }

pub type Label = u32

// Labels count up from 0, and a name keeps its label for good. At least half of the slots are
// empty, so a search always ends.
pub type Names {
  texts: SharedList<Text> = SharedList.new(),
  slots: SharedList<Label?> = SharedList.filled(16, none),
}

pub fn Names.new() -> Names { Names {} }

pub fn Names.size(self) -> Size { @texts.size }

pub fn Names.text(self, label: Label) -> Str { @texts.get(label) }

pub fn Names.find(self, name: Str) -> Label? { @slots.get(@slot_for(name)) }

// Returns the name's label, which is a new one if it has none yet.
pub fn Names.add(edit self, name: Str) -> Label {
  if @find(name) is some(known) { return known }
  label = Label(@texts.size)
  @texts.push(name)
  @slots.set(@slot_for(name), label)
  if @texts.size * 2 > @slots.size { @grow() }
  label
}

// Returns the slot that has the name, or else the empty one where it belongs.
fn Names.slot_for(self, name: Str) -> Size {
  var slot = Size(xxh.xxh64(name) % u64(@slots.size))
  while @slots.get(slot) is some(label) and @text(label) != name { slot = (slot + 1) % @slots.size }
  slot
}

fn Names.grow(edit self) {
  @slots = SharedList.filled(@slots.size * 2, none)
  for label in 0..@texts.size { @slots.set(@slot_for(@texts.get(label)), Label(label)) }
}
