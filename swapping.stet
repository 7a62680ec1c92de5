// Swaps two items in place.

part of pairtable

// Gives each of two items the other's number. It only touches the cells that hold them.
pub fn Table.swap_items(edit self, a: Int, b: Int) fails Problem {
  claim succeeds == (0 <= a < @item_count() and 0 <= b < @item_count())
  claim if fails Problem(problem) {
    @numbering.is_problem_with(problem, [a, b], 2, may_repeat: true)
  }

  claim if succeeds { @numbering == old @numbering } else { identical(self, old self) }
  claim if succeeds {
    @is_subset_of(old self, range_list(0, @item_count()).swapped(a, b))
  }

  @numbering.check_items([a, b], 2, may_repeat: true)
  spec numbering = @numbering
  spec before = @cells
  proof visits_swap_every_pair(numbering, a, b)
  var mirror = List<Int>()
  @numbering.each_with(a, (done, cell, members) => {
    invariant every at, value in @cells {
      identical(some(value), before.get(swapped_from(numbering, at, a, b, done)))
    }

    proof visit_swaps_one_pair(numbering, cell, a, b, done)

    // The lemmas count members by `count_of`.
    prove members.count(member => member == a) == members.count_of(a)
      and members.count(member => member == b) == members.count_of(b)

    // Of a group and its mirror image, only one passes this test, so they aren't swapped back.
    if members.count(member => member == a) > members.count(member => member == b) {
      mirror.clear()
      for at, member in members {
        invariant mirror == members[..at].map(each => mirrored(each, a, b))

        mirror.push(if member == a { b } else if member == b { a } else { member })
      }

      proof mirror_has_a_cell(numbering, cell, a, b)
      @cells.swap(cell, @numbering.find_cell(mirror) else panic("a mirror image has a cell"))
    }
  })

  proof mirrors_make_a_swap(self, old self, a, b)
}
