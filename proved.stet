// This module is only here for its proofs, and the package's users can't import it. It states the
// rules that take more than one call, in terms of the calls that a user makes. A rule about one
// call is a claim at the top of that call's own function. README.md names the claim for each rule.

part proved/cells
part proved/changes
part proved/imports
part proved/callbacks
part proved/clustering
part proved/no_panics
part proved/lemmas

import ./numbering { Numbering, cell_has_its_members }
import ./pairtable {
  Diagonal, Gap, Mismatch, Shape, Table, items_left, mix_of, mix_cell, mixes_have_cells, others_in,
  cells_to_merge, count_mismatches, is_mismatch, History,
}
import ./ranking { ranks_differ }

// What the rules' closures fail with, so that the proofs cover a callback that fails.
pub data Refused {}

// Those closures look their arguments up in one of these, and fail if they aren't there. It may
// hold anything, so it stands for any callback that gives the same arguments the same answer.
pub type Answers<Arguments: Key> = Map<Arguments, Int>
