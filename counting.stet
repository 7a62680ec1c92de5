// Counts the groups that can be made from some items. Every cell number is a sum of such counts.

// A group is written in ascending order, and each member is at least this much above the one before
// it: 0 if members may repeat, and 1 if they may not.
pub type Spacing = Int where 0 <= it <= 1

// The largest Size.
pub const max_count = 1 << 56

// The number of groups of `size` members that are all below `items`. Each of them either leaves out
// the last item, or ends with it.
pub spec fn group_count(items: Int, size: Int, spacing: Spacing) -> Int {
  decreases max(items, 0) + max(size, 0)
  claim result >= 0

  if size <= 0 { return 1 }
  if items <= 0 { return 0 }
  group_count(items - 1, size, spacing) + group_count(items - spacing, size - 1, spacing)
}

// Returns the number of groups, or none if that's too large for a Size.
pub inline fn count_groups(items: Size, size: Size, spacing: Spacing) -> Size? {
  claim (result is not none) == (group_count(items, size, spacing) <= max_count)
  claim if result is some(count) { count == group_count(items, size, spacing) }

  proof small_counts(items, spacing)

  // Pairs and triples are the usual case, and a formula spares them the loop's wide divisions.
  if size == 1 { return items }
  if size == 2 and items < 1 << 28 { return items * (items + 1 - 2 * spacing) / 2 }
  if size == 3 and items < 1 << 18 {
    return items * (items + 1 - 2 * spacing) * (items + 2 - 4 * spacing) / 6
  }

  count_any_groups(items, size, spacing)
}

fn count_any_groups(items: Size, size: Size, spacing: Spacing) -> Size? {
  claim (result is not none) == (group_count(items, size, spacing) <= max_count)
  claim if result is some(count) { count == group_count(items, size, spacing) }

  if size == 0 { return 1 }

  // The lowest group uses some items, and its members can move up among the rest.
  spare = items - 1 - spacing * (size - 1)
  proof counts_are_binomials(items, size, spacing)
  if spare < 0 { return 0 }

  proof binomial_is_symmetric(spare, size)
  binomial(max(spare, size), min(spare, size))
}

// The binomial coefficient "a + b choose b", by Pascal's rule.
spec fn exact_binomial(a: Int, b: Int) -> Int {
  decreases max(a, 0) + max(b, 0)
  claim result >= 1

  if a <= 0 or b <= 0 { 1 } else { exact_binomial(a - 1, b) + exact_binomial(a, b - 1) }
}

// If a is the larger, each pass at least doubles the product, so there are few passes.
fn binomial(a: Size, b: Size) -> Size? {
  claim (result is not none) == (exact_binomial(a, b) <= max_count)
  claim if result is some(count) { count == exact_binomial(a, b) }

  var product: Size = 1
  for done in 0..b {
    invariant product == exact_binomial(a, done)

    proof {
      binomial_ratio(a, done + 1)
      binomial_grows(a, done + 1, b)
    }

    next = i128(product) * i128(a + done + 1) / i128(done + 1)
    if next > max_count { return none }
    product = Size(next)
  }

  product
}

pub proof fn small_counts(items: Int, spacing: Spacing) {
  require items >= 0
  decreases items
  claim group_count(items, 1, spacing) == items
  claim 2 * group_count(items, 2, spacing) == items * (items + 1 - 2 * spacing)
  claim 6 * group_count(items, 3, spacing)
    == items * (items + 1 - 2 * spacing) * (items + 2 - 4 * spacing)

  if items > 0 { small_counts(items - 1, spacing) }
}

pub proof fn counts_are_binomials(items: Int, size: Int, spacing: Spacing) {
  require size >= 1
  decreases max(items, 0) + size

  spec spare = items - 1 - spacing * (size - 1)
  claim group_count(items, size, spacing) == if spare < 0 { 0 } else { exact_binomial(spare, size) }

  if items > 0 {
    counts_are_binomials(items - 1, size, spacing)
    if size > 1 { counts_are_binomials(items - spacing, size - 1, spacing) }
  }
}

proof fn binomial_is_symmetric(a: Int, b: Int) {
  claim exact_binomial(a, b) == exact_binomial(b, a)
}

proof fn binomial_grows(a: Int, b: Int, larger: Int) {
  require b <= larger
  claim exact_binomial(a, b) <= exact_binomial(a, larger)
}

proof fn binomial_ratio(a: Int, b: Int) {
  require a >= 0, b >= 1
  decreases a + b
  claim exact_binomial(a, b) * b == exact_binomial(a, b - 1) * (a + b)

  if a > 0 {
    binomial_ratio(a - 1, b)
    if b > 1 { binomial_ratio(a, b - 1) }
  }
}
