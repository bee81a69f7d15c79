// Writes the revisions of random histories, and compares what's read back with the model.
import scaffolds { AgpForm, Assembly, GapDescription, GapKind, Part }
import ./agp_sample { read_back }
import ./histories { Twins, history }
import ./model { Cell, Model, cells_of, facing }
import ./sample { piece }

fn expect_sources(back: Assembly, original: Twins) {
  expect back.sources() == original.assembly.sources()
  for name, length in original.model.sources { expect back.whole(name).end == length }
}

test "layered text gives the same sources, scaffolds and parts, and the same text" (seed: u32) {
  for twins in history(seed, 80) {
    text = twins.assembly.write_agp(:layered)
    back = read_back(text)
    expect_sources(back, twins)
    expect back.scaffolds() == twins.assembly.scaffolds()
    for name, cells in twins.model.scaffolds {
      expect back.parts(name) == twins.assembly.parts(name)
      expect cells_of(back.parts(name)) == cells
    }

    expect back.write_agp(:layered) == text
  }
}

// A cell of a gap has its kind and its description.
fn flat_cells(model: Model, name: Str) -> List<Cell> {
  model.cells(name).flat_map(cell => {
    if cell is :scaffold(inner, way) { facing(flat_cells(model, inner), way) } else { [cell] }
  })
}

test "flat text gives the same top scaffolds, position for position" (seed: u32) {
  for twins in history(seed, 80) {
    text = twins.assembly.write_agp(:flat)
    back = read_back(text)
    expect_sources(back, twins)
    tops = twins.assembly.scaffolds().filter(name => twins.model.parent(name) is none)
    expect back.scaffolds() == tops
    for name in tops {
      expect cells_of(back.parts(name)) == flat_cells(twins.model, name)
    }

    // So no two of its lines could have been one.
    expect back.write_agp(:layered) == text
  }
}

test "any words that can be written are read back as they were" (
  source: Text,
  scaffold: Text,
  description: GapDescription,
  kind: GapKind,
) {
  var assembly = Assembly.new()
  assembly.add_source(source, 5)
  parts: List<Part> = [piece(source, 0, 5), :described_gap(2, kind, description)]
  assembly.add_scaffold(scaffold, parts) catch :name_taken(_) | :known_gap_is_u { return }
  words = [source, scaffold, description.gap_type, description.evidence]
  bad = words.filter(
    word => word.get(0) is none | some('#') or word.bytes.any(byte => byte is '\t' | '\r' | '\n')
  )
  form = each(AgpForm.all)
  text = assembly.write_agp(form) catch problem {
    expect problem is :unwritable(word) and bad.has(word)
    return
  }

  expect bad == []
  letter = if form is :archive { :n } else { description.letter }  // The gap isn't 100 long.
  expect cells_of(read_back(text).parts(scaffold))
    == cells_of([parts[0], :described_gap(2, kind, GapDescription { ..description, letter })])
}

test "spaces, marks and unusual line breaks are ordinary in a word" {
  word = each(" ", "a b ", "x#", "\u{feff}x", "\u{feff}#", "\u{2028}", "\u{85}", "\u{0}", "é")
  var assembly = Assembly.new()
  description = GapDescription { gap_type: word, evidence: word }
  assembly.add_scaffold(word, [:described_gap(2, each(GapKind.all), description)])
  expect read_back(assembly.write_agp(:layered)).parts(word) == assembly.parts(word)
}
