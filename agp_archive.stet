// Turns the lines of flat AGP text into the ones that an archive accepts.
part of scaffolds

// The only length that AGP allows on a U line.
const unknown_gap_length = 100

// Takes an object's flat parts, and makes one gap of each run of gaps.
fn archive_parts(flat: [Part]) -> List<Part> {
  var parts = List<Part>(), run_start = 0
  for at, part in flat {
    if part is :gap(_, _) | :described_gap(_, _, _) { continue }
    if run_start < at { parts.push(merged_gap(flat[run_start..at])) }
    parts.push(part)
    run_start = at + 1
  }

  if run_start < flat.size { parts.push(merged_gap(flat[run_start..])) }
  parts
}

fn merged_gap(run: [Part]) -> Part {
  length = run.sum(gap_length)
  longest = run.max_by(gap_length) else panic("a run has a gap")  // The first, if there's a tie.
  var description = if longest is :described_gap(_, _, own) { own } else { GapDescription {} }
  if length != unknown_gap_length { description.letter = :n }

  // One estimate makes the total an estimate, even if the longest gap is known.
  :described_gap(length, if run.all(is_known_gap) { :known } else { :estimated }, description)
}

fn gap_length(part: Part) -> Int {
  match part {
    :gap(length, _) | :described_gap(length, _, _) => length
    else => panic("a run has only gaps")
  }
}
