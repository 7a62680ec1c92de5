// Packed tables with one cell for each unordered pair, triple or larger group of items.

pub module
