// Gives each description of a gap a label. The trees hold only that, since their nodes are copied
// all the time, and so have to be small and plain.
import ./names { Label, Names }
import ./shared_list { SharedList }
import ./terms { GapDescription, default_description }

// A description has the label of its key.
pub type Descriptions { keys: Names, by_label: SharedList<GapDescription> }

pub fn Descriptions.new() -> Descriptions {
  Descriptions { keys: Names.new(), by_label: SharedList.new() }
}

// Returns the description's label, which is a new one if it has none yet. The default needs none.
pub fn Descriptions.add(edit self, description: GapDescription) -> Label? {
  if description == default_description { return none }
  label = @keys.add(key_of(description))
  if label == @by_label.size { @by_label.push(description) }
  label
}

pub fn Descriptions.get(self, label: Label) -> read GapDescription { @by_label.get(label) }

// The type may hold any character, so only its size can say where the evidence begins.
fn key_of(description: GapDescription) -> Text {
  GapDescription { letter, gap_type, has_linkage, evidence } = description
  "{letter.name} {has_linkage} {gap_type.size} {gap_type}{evidence}"
}
