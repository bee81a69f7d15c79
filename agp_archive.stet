// Turns the lines of flat AGP text into the ones that an archive accepts.
part of scaffolds

// The only length that AGP allows on a U line.
const unknown_gap_length = 100

// Takes an object's flat parts, and makes one gap of each run of gaps.
fn archive_parts(flat: [Part]) -> List<Part> {
  // An archive has nothing to object to.
  claim every at in 1..result.size { not (is_gap(result[at - 1]) and is_gap(result[at])) }
  claim every part in result { is_allowed_if_u(part) }

  // Nothing moves, no estimate is passed off as known, and no linkage is made up.
  claim total_length(result) == total_length(flat)
  claim pieces_with_starts(result) == pieces_with_starts(flat)
  claim if has_real_lengths(flat) { keeps_doubts(flat, result) }

  var parts = List<Part>(), run_start = 0
  for at, part in flat {
    // The gaps from `run_start` on are waiting to be merged, and `parts` covers all before them.
    invariant 0 <= run_start <= at and every n in run_start..at { is_gap(flat[n]) }
    invariant parts.size == 0 or not is_gap(parts[parts.size - 1])
    invariant total_length(parts) == total_length(flat[..run_start])
    invariant pieces_with_starts(parts) == pieces_with_starts(flat[..at])
    invariant if has_real_lengths(flat) { keeps_doubts(flat[..run_start], parts) }

    if part.view() is :gap(_) { continue }
    proof doubts_within(flat, run_start, at)
    if run_start < at { parts.push(merged_gap(flat[run_start..at])) }
    parts.push(part)
    run_start = at + 1
  }

  proof doubts_within(flat, run_start, flat.size)
  if run_start < flat.size { parts.push(merged_gap(flat[run_start..])) }
  parts
}

fn merged_gap(run: [Part]) -> Part {
  claim is_gap(result) and is_allowed_if_u(result)
  claim length_of(result) == total_length(run)
  claim every doubt: Doubt {
    if run.any(part => has_doubt(part, doubt)) { has_doubt(result, doubt) }
  }

  length = run.sum(part => gap_in(part).length)

  // One gap with no linkage leaves the run's two sides unlinked, so it outranks any longer gap that
  // has linkage. Of those that tie, this takes the first.
  chosen = run.max_by(part => rank_in_run(gap_in(part))) else panic("a run has a gap")
  var description = copy gap_in(chosen).description
  if length != unknown_gap_length { description.letter = :n }

  // One estimate makes the total an estimate, even if the chosen gap is known.
  is_known = run.all(part => gap_in(part).kind is :known)
  :described_gap(length, if is_known { :known } else { :estimated }, description)
}

fn rank_in_run(gap: Gap) -> (Bool, Int) { (not gap.description.has_linkage, gap.length) }

fn gap_in(part: Part) -> Gap {
  :gap(gap) = part.view() else panic("a run has only gaps")
  gap
}

spec fn is_gap(part: Part) -> Bool { part is :gap(_, _) | :described_gap(_, _, _) }

// What a gap may warn of: that its length is only an estimate, or that nothing links its two sides.
spec type Doubt = estimated | unlinked

spec fn has_doubt(part: Part, doubt: Doubt) -> Bool {
  match doubt {
    :estimated => part is :gap(_, :estimated) | :described_gap(_, :estimated, _)
    :unlinked => part is :described_gap(_, _, description) and not description.has_linkage
  }
}

spec fn is_allowed_if_u(part: Part) -> Bool {
  if part is :described_gap(length, _, description) and description.letter is :u { length == 100 }
}

spec fn total_length(parts: [Part]) -> Int { parts.sum(part => length_of(part)) }

spec fn has_real_lengths(parts: [Part]) -> Bool {
  every part in parts { length_of(part) > 0 }
}

// Each part that isn't a gap, with the position where it starts.
spec fn pieces_with_starts(parts: [Part]) -> [(Int, Part)] {
  last = parts.last() else return []
  before = parts[..parts.size - 1]
  pieces_with_starts(before) + if is_gap(last) { [] } else { [(total_length(before), last)] }
}

spec fn has_doubt_at(parts: [Part], position: Int, doubt: Doubt) -> Bool {
  last = parts.last() else return false
  before = parts[..parts.size - 1]
  has_doubt_at(before, position, doubt)
    or (has_doubt(last, doubt) and total_length(before) <= position < total_length(parts))
}

// Each position that was in a gap with a doubt is still in a gap with that doubt.
spec fn keeps_doubts(before: [Part], after: [Part]) -> Bool {
  every doubt: Doubt {
    every position: Int {
      if has_doubt_at(before, position, doubt) { has_doubt_at(after, position, doubt) }
    }
  }
}

// What a run adds to the positions in doubt is within the run, and comes from one of its gaps.
proof fn doubts_within(parts: [Part], start: Int, end: Int) {
  require 0 <= start <= end <= parts.size
  claim if has_real_lengths(parts) {
    total_length(parts[..start]) <= total_length(parts[..end]) and every doubt: Doubt {
      every position: Int {
        if has_doubt_at(parts[..end], position, doubt)
            and not has_doubt_at(parts[..start], position, doubt) {
          total_length(parts[..start]) <= position < total_length(parts[..end])
            and parts[start..end].any(part => has_doubt(part, doubt))
        }
      }
    }
  }

  if start < end { doubts_within(parts, start, end - 1) }
}
