// Facts about the plain sums.
part of meaning

pub spec fn counts_alike(
  rings: Rings,
  a: Pixels,
  a_cutoffs: [u16],
  a_mark: Int,
  b: Pixels,
  b_cutoffs: [u16],
  b_mark: Int,
) -> Bool {
  (outline, height) = (rings.outline, rings.outline.height())
  (every ring in 0..rings.count {
    a.count(rings, a_cutoffs, a_mark, ring, height)
      == b.count(rings, b_cutoffs, b_mark, ring, height)
  })
    and every term: Term {
      a.moment(outline, a_cutoffs, a_mark, term, height)
        == b.moment(outline, b_cutoffs, b_mark, term, height)
    }
}

pub proof fn same_marks_count_alike(
  rings: Rings,
  a: Pixels,
  a_cutoffs: [u16],
  a_mark: Int,
  b: Pixels,
  b_cutoffs: [u16],
  b_mark: Int,
) {
  (outline, height) = (rings.outline, rings.outline.height())

  require every y in 0..height {
    every x in 0..outline.width {
      a.has_mark(outline, a_cutoffs, a_mark, x, y) == b.has_mark(outline, b_cutoffs, b_mark, x, y)
    }
  }

  claim counts_alike(rings, a, a_cutoffs, a_mark, b, b_cutoffs, b_mark)

  prove every ring in 0..rings.count {
    a.count(rings, a_cutoffs, a_mark, ring, height)
      == b.count(rings, b_cutoffs, b_mark, ring, height)
  } by {
    prove every y in 0..height {
      a.row_count(rings, a_cutoffs, a_mark, ring, y)
        == b.row_count(rings, b_cutoffs, b_mark, ring, y)
    }
  }

  prove every term: Term {
    a.moment(outline, a_cutoffs, a_mark, term, height)
      == b.moment(outline, b_cutoffs, b_mark, term, height)
  } by {
    prove every y in 0..height {
      a.row_moment(outline, a_cutoffs, a_mark, term, y)
        == b.row_moment(outline, b_cutoffs, b_mark, term, y)
    }
  }
}

proof fn one_ring_matches(is_marked: Bool, own: Size, count: Int) {
  decreases count
  claim range_list(0, count).sum(ring => Int(is_marked and own == ring))
    == Int(is_marked and own < count)

  if count > 0 { one_ring_matches(is_marked, own, count - 1) }
}

proof fn rings_add_up_to_a_row(pixels: Pixels, rings: Rings, cutoffs: [u16], mark: Int, y: Int) {
  (outline, indexes) = (rings.outline, range_list(0, rings.count))
  claim indexes.sum(ring => pixels.row_count(rings, cutoffs, mark, ring, y))
    == pixels.row_moment(outline, cutoffs, mark, :one, y)

  prove every x in 0..outline.width {
    is_marked = pixels.has_mark(outline, cutoffs, mark, x, y)
    indexes.sum(ring => Int(is_marked and rings.ring_of(x, y) == ring)) == Int(is_marked)
  } by {
    one_ring_matches(
      pixels.has_mark(outline, cutoffs, mark, x, y),
      rings.ring_of(x, y),
      rings.count,
    )
  }

  sum_by_rows_or_columns(
    range_list(0, outline.width),
    indexes,
    (x, ring) => Int(pixels.has_mark(outline, cutoffs, mark, x, y) and rings.ring_of(x, y) == ring),
    x => Int(pixels.has_mark(outline, cutoffs, mark, x, y)),
    ring => pixels.row_count(rings, cutoffs, mark, ring, y),
  )
}

proof fn no_count_no_mark(
  pixels: Pixels,
  rings: Rings,
  cutoffs: [u16],
  mark: Int,
  ring: Int,
  y: Int,
) {
  (outline, height) = (rings.outline, rings.outline.height())

  require 0 <= y < height, pixels.count(rings, cutoffs, mark, ring, height) == 0

  claim every x in 0..outline.width {
    not (pixels.has_mark(outline, cutoffs, mark, x, y) and rings.ring_of(x, y) == ring)
  }

  sum_without(range_list(0, height), y, row => pixels.row_count(rings, cutoffs, mark, ring, row))
}
