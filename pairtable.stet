// Packed tables with one cell for each unordered pair, triple or larger group of items.

pub module

import ./numbering

pub type GroupSize = numbering.GroupSize
pub type Shape = numbering.Shape
pub type Numbering = numbering.Numbering
pub type Problem = numbering.Problem
pub type Miscount = numbering.Miscount

pub const pairs: Shape = Shape { group_size: 2, has_repeats: false }
pub const pairs_with_repeats: Shape = Shape { group_size: 2, has_repeats: true }
pub const triples: Shape = Shape { group_size: 3, has_repeats: false }
pub const triples_with_repeats: Shape = Shape { group_size: 3, has_repeats: true }
