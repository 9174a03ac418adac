// Gathers a band's pixels ring by ring, from the core outward.
part of rings

// One ring's pixels in a band, end to end, so that even short runs fill whole vectors.
pub type Gathered { pub readonly pixels: List<u8> = [], taken: Taken = Taken {} }

// A segment of each row that's been gathered for some ring. What was gathered apart from it has
// been erased from the band, so no pixel is counted twice.
type Taken { from: Column = [0; band_height], to: Column = [0; band_height] }

// A number for each of a band's rows.
type Column = [u32; band_height]

// Any one mark. The claims here hold for all of them, so they cover every level but outside.
pub spec data Mark { marks: Marks, index: Int }

pub spec fn Mark.of(self, level: u8) -> Int {
  opaque

  claim if level == outside { result == 0 }

  if level == outside { 0 } else { @marks.of(level, @index) }
}

pub spec fn Mark.count_in(self, pixels: [u8]) -> Int {
  opaque

  claim if pixels.size == 0 { result == 0 }

  pixels.sum(level => @of(level))
}

// The plain count of a band's pixels that are in a ring and have a mark.
pub spec fn Rings.count_in(self, band: Band, ring: Int, mark: Mark) -> Int {
  opaque

  range_list(0, band_height).sum(row => @count_in_row(band, ring, mark, row, band.width))
}

pub spec fn Rings.count_in_row(
  self,
  band: Band,
  ring: Int,
  mark: Mark,
  row: Int,
  width: Int,
) -> Int {
  range_list(0, width)
    .sum(x => if @ring_of(x, band.top + row) == ring { mark.of(band.level(row, x)) } else { 0 })
}

// Whether just the first `done` rings have been taken from `band`, which began as `whole`.
pub spec fn Gathered.has_taken(self, rings: Rings, done: Int, band: Band, whole: Band) -> Bool {
  @taken.has_rings(rings, done, band, whole)
}

// Whether a band has no pixels but the outline's.
pub spec fn Rings.surround(self, band: Band) -> Bool {
  band.width == @outline.width and every row in 0..band_height {
    every x in 0..band.width {
      @outline.has(x, band.top + row) or band.level(row, x) == outside
    }
  }
}

pub fn Gathered.new() -> Gathered { Gathered {} }

pub fn Gathered.start(edit self, band: Band, _rings: Rings) {
  claim if _rings.surround(band) { @has_taken(_rings, 0, band, band) }

  @pixels.grow_to(band.pixels.size + batch_size * lanes, outside)
  @taken = Taken {}
}

// Puts the next ring's pixels at the start of `pixels`, among outside ones that make up whole
// batches, and returns how many those are in all. It may erase pixels from the band, which was
// `whole` at the start.
pub fn Gathered.take_ring(
  edit self,
  rings: Rings,
  ring: Size,
  edit band: Band,
  whole: ProofOnly<Band>,
) -> Size {
  require ring < rings.count
  claim result % (batch_size * lanes) == 0, result <= @pixels.size, band.is_like(old band)
  claim if (old self).has_taken(rings, ring, old band, whole) {
    @has_taken(rings, ring + 1, band, whole) and every mark: Mark {
      mark.count_in(@pixels[..result]) == rings.count_in(whole, ring, mark)
    }
  }

  spec is_ready = @has_taken(rings, ring, band, whole)
  size = rings.gather_inset(ring + 1, edit band, edit @taken, edit @pixels)
  spec found = @pixels[..size]
  proof if is_ready {
    an_inset_adds_a_ring(rings, ring, @taken, band, old @taken, old band, whole, found)
  }

  padded = size.round_up(batch_size * lanes)
  @pixels[size..padded].fill(outside)
  proof padding_counts_for_nothing(@pixels[..padded], found)
  padded
}

// Gathers what's new in inset `k` at the start of `out`, and returns its size.
inline fn Rings.gather_inset(
  self,
  k: RingCount,
  edit band: Band,
  edit taken: Taken,
  edit out: [u8],
) -> Size {
  require k <= @count
  claim result <= out.size, band.is_like(old band)
  claim if (old taken).fits(band.width) and band.width == @outline.width {
    @has_inset(k, taken, band, old taken, old band)
      and conserves(taken, band, out[..result], old taken, old band, [])
  }

  down = @shrinking(@center_y, k)
  proof shrinking_stays_within(@center_y, @count, k, @top, @outline.height())
  proof shrinking_stays_within(@center_y, @count, k, @bottom, @outline.height())
  first = max(Int(down.at(u32(@top))) - band.top, 0)
  end = min(Int(down.at(u32(@bottom))) - band.top, band_height)
  prove every row in 0..band_height { @is_inset_row(k, band.top + row, first <= row < end) } by {
    rows_of_an_inset(self, k, band.top + row)
  }

  if first < end {
    return @gather(k, first, end, edit band, edit taken, edit out)
  }

  prove every row in 0..band_height { @has_inset_row(k, row, taken, band, taken, band) }

  0
}

// The same, given that the inset is within the band's rows `first..end`. Each row has a lane.
simd fn Rings.gather(
  self,
  k: RingCount,
  first: Size,
  end: Size,
  edit band: Band,
  edit taken: Taken,
  edit out: [u8],
) -> Size {
  spec is_ready = (old taken).fits(old band.width) and old band.width == @outline.width
  require first < end <= band_height
  proved require k <= @count,
    every row in 0..band_height { @is_inset_row(k, band.top + row, first <= row < end) }
  claim result <= out.size, band.is_like(old band)
  claim if is_ready {
    @has_inset(k, taken, band, old taken, old band)
      and conserves(taken, band, out[..result], old taken, old band, [])
  }

  simd512.enable()
  (across, source) = (@shrinking(@center_x, k), @landing(band.top + first, k))
  proof ramp_shrinks(self, k, across)
  runs = @only_runs_of(source, first, end)

  pieces = taken.widen(runs, across)
  var size = pieces.append_all(band, first, end, edit out)
  var unusual = pieces.unusual_rows(first, end)
  proof if is_ready {
    usual_rows(
      self,
      k,
      across,
      runs,
      pieces,
      first,
      end,
      unusual,
      taken,
      old taken,
      band,
      out[..size],
    )
  }

  while unusual != 0 {
    invariant every row in 0..64 {
      if has_bit(unusual, row) { first <= row < end }
    }

    // The other rows are done, and every pixel that's gone from the band is in `out`.
    invariant if is_ready {
      @has_inset_except(k, unusual, taken, band, old taken, old band)
        and conserves(taken, band, out[..size], old taken, old band, [])
    }

    row = masks.first_set_bit(unusual)
    spec (had, was, found, rest) = (taken, band, out[..size], unusual)
    @gather_row(
      k,
      across,
      @outline.row(source.at(u32(row - first))),
      row,
      edit band,
      edit taken,
      edit out,
      edit size,
    )
    unusual = masks.clear_first_set_bit(unusual)
    proof if is_ready {
      one_more_row(self, k, row, unusual, rest, taken, band, had, was, old taken, old band)
    }
  }

  size
}

inline fn Rings.only_runs_of(self, source: Ramp, first: Size, end: Size) -> Column {
  require end <= band_height
  claim every row in 0..band_height {
    if not (first <= row < end) {
      result[row] == 0
    } else if source.exactly(row - first) <= max_side {
      @only_runs.get(source.exactly(row - first)) == result[row]
    }
  }

  var runs: Column = [0; band_height]
  for row in first..end { runs[row] = @only_runs[source.at(u32(row - first))] }
  runs
}

// Nearly always, the inset has one run in a row, and it covers all that's been taken. Then what's
// new is one piece on the left and one on the right.
type Pieces {
  lefts: Column,
  left_sizes: Column,
  rights: Column,
  right_sizes: Column,
  is_usual: Column,
}

// Takes those pieces. The other rows' are empty.
inline fn Taken.widen(edit self, runs: Column, across: Ramp) -> Pieces {
  claim every row in 0..band_height {
    result.are_new(row, old self, runs[row], across) and result.span(row, self)
  }

  zeros: Column = [0; band_height]
  var pieces = Pieces {
    lefts: zeros,
    left_sizes: zeros,
    rights: zeros,
    right_sizes: zeros,
    is_usual: zeros,
  }

  for row in 0..band_height {
    (from, to) = (across.at(runs[row] & 0xffff), across.at(runs[row] >> 16))
    (taken_from, taken_to) = (@from[row], @to[row])
    left = if taken_from == taken_to { from } else { taken_from }
    right = if taken_from == taken_to { from } else { taken_to }
    covers = (runs[row] != 0) & (from <= left) & (right <= to)
    pieces.is_usual[row] = if covers { 1 } else { 0 }
    pieces.lefts[row] = if covers { from } else { left }
    pieces.left_sizes[row] = left -% pieces.lefts[row]
    pieces.rights[row] = right
    pieces.right_sizes[row] = if covers { to -% right } else { 0 }
  }

  for row in 0..band_height { @from[row] = pieces.lefts[row] }
  for row in 0..band_height { @to[row] = pieces.rights[row] +% pieces.right_sizes[row] }
  pieces
}

// Copies the pieces to the start of `out`, and returns their size.
inline fn Pieces.append_all(self, band: Band, first: Size, end: Size, edit out: [u8]) -> u32 {
  require first < end <= band_height
  claim result <= out.size and every mark: Mark {
    mark.count_in(out[..result]) == @count(band, mark, first, end)
  }

  var size = u32(0), start = u32(band.offset(first, 0))
  (pixels, stride) = (band.pixels[..], band.stride)
  for row in first..end {
    invariant start == row * stride + margin, size <= out.size

    append(pixels, start + @lefts[row], @left_sizes[row], edit out, edit size)
    append(pixels, start + @rights[row], @right_sizes[row], edit out, edit size)
    start += stride
  }

  size
}

// A bit for each of the rows `first..end` that still has to be gathered.
inline fn Pieces.unusual_rows(self, first: Size, end: Size) -> u64 {
  require first < end <= band_height
  claim every row in 0..64 {
    has_bit(result, row) == (first <= row < end and @is_usual[row] == 0)
  }

  all = u64(masks.bitmask_x32(row => @is_usual[row] == 0))
  all & ((u64(1) << end) - (u64(1) << first))
}

// Adds what's new in a row of inset `k`, which is `runs` when they're shrunk, to `out[..size]`.
simd fn Rings.gather_row(
  self,
  _k: RingCount,
  across: Ramp,
  runs: [Run],
  row: Size,
  edit band: Band,
  edit taken: Taken,
  edit out: [u8],
  edit size: u32,
) {
  spec is_ready = (old taken).fits(old band.width) and old band.width == @outline.width
  require row < band_height, size <= out.size
  proved require _k <= @count,
    runs == @sources(_k, band.top + row),
    across.shrinks(@center_x, @count, _k, @outline.width)
  claim size <= out.size, band.is_like(old band)
  claim if is_ready {
    taken.fits(band.width)
      and @has_inset_row(_k, row, taken, band, old taken, old band)
      and keeps_other_rows(row, taken, band, old taken, old band)
      and conserves(taken, band, out[..size], old taken, old band, (old out)[..old size])
  }

  for _i, run in runs {
    invariant if is_ready {
      every x in 0..band.width {
        taken.left(band, row, x)
          == if @reaches(_k, runs, _i, x) { outside } else { (old taken).left(old band, row, x) }
      }
    }

    taken.add_run(
      edit band,
      row,
      across.at(u32(run.from)),
      across.at(u32(run.to)),
      edit out,
      edit size,
    )
  }

  prove every x in 0..band.width {
    @is_in_inset(_k, x, band.top + row) == @reaches(_k, runs, runs.size, x)
  } by {
    inset_is_shrunken_runs(self, _k, x, band.top + row)
  }
}

// Adds what's new in any run to `out[..size]`.
inline fn Taken.add_run(
  edit self,
  edit band: Band,
  row: Size,
  from: u32,
  to: u32,
  edit out: [u8],
  edit size: u32,
) {
  spec is_ready = (old self).fits(old band.width)
  require row < band_height, size <= out.size, from <= to <= band.width
  claim size <= out.size, band.is_like(old band)
  claim if is_ready {
    @fits(band.width) and keeps_other_rows(row, self, band, old self, old band)
  }

  claim if is_ready {
    every x in 0..band.width {
      @left(band, row, x)
        == if from <= x < to { outside } else { (old self).left(old band, row, x) }
    }
  }

  claim if is_ready {
    conserves(self, band, out[..size], old self, old band, (old out)[..old size])
  }

  var left = @from[row], right = @to[row]
  if left == right { (left, right) = (from, from) }
  if to < left or right < from {
    append_columns(band, row, from, to, edit out, edit size)
    band.erase(row, from, to)
    proof if is_ready {
      erasing_conserves(self, band, old band, row, from, to, out[..size], (old out)[..old size])
    }

    return
  }

  (@from[row], @to[row]) = (min(from, left), max(to, right))
  append_columns(band, row, @from[row], left, edit out, edit size)
  append_columns(band, row, right, @to[row], edit out, edit size)
  proof if is_ready {
    widening_conserves(self, old self, band, row, out[..size], (old out)[..old size])
  }
}

inline fn append_columns(
  band: Band,
  row: Size,
  from: u32,
  to: u32,
  edit out: [u8],
  edit size: u32,
) {
  require row < band_height, size <= out.size
  claim size <= out.size
  claim if to <= band.width {
    every mark: Mark {
      mark.count_in(out[..size])
        == mark.count_in((old out)[..old size])
          + up_to(band, mark, row, to)
          - up_to(band, mark, row, from)
    }
  }

  append(band.pixels, u32(band.offset(row, from)), to - from, edit out, edit size)
  prove every mark: Mark {
    if to <= band.width {
      in_piece(band, mark, row, from, to - from)
        == up_to(band, mark, row, to) - up_to(band, mark, row, from)
    }
  } by {
    piece_is_in_its_row(band, mark, row, from, to - from)
  }
}

// Copies `count` pixels, starting at `from`, to `out[size..]`, and adds them to `size`.
inline fn append(pixels: [u8], from: u32, count: u32, edit out: [u8], edit size: u32) {
  claim old size <= size <= out.size
  claim every mark: Mark {
    mark.count_in(out[..size])
      == mark.count_in((old out)[..old size]) + in_segment(pixels, mark, from, count)
  }

  copy_vectors(pixels, from, count, edit out, size)
  proof copying_adds(out, old out, size, pixels, from, count)
  size += count
}

// It copies whole vectors, so both lists need one to spare.
inline fn copy_vectors(pixels: [u8], from: u32, count: u32, edit out: [u8], to: u32) {
  claim has_copy(out, old out, to, pixels, from, count)

  copy_vector(pixels, from, edit out, to)
  if count > lanes {
    copy_vector(pixels, Int(from) + lanes, edit out, Int(to) + lanes)

    // A `while` would be unrolled, which costs more than it saves on so few passes.
    var done: Size = 2 * lanes
    loop {
      invariant has_copy(out, old out, to, pixels, from, done)

      if done >= count { break }
      copy_vector(pixels, from + done, edit out, to + done)
      done += lanes
    }
  }
}

inline fn copy_vector(pixels: [u8], from: Size, edit out: [u8], to: Size) {
  out[to..to + lanes].copy_from(pixels[from..from + lanes])
}
