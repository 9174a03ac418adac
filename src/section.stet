// Measures one slice at every cutoff, in a single pass over its rows.
import ./counts { Counts }
import ./moments { Coordinate, Moments }
import ./picture { Encoding, Picture }
import ./region { Region, Run }
import ./rings { RingCount, Rings }
import ./tally { RowSums, lanes }

pub data Section {
  rings: List<Counts>,     // From the core to the surface.
  moments: List<Moments>,  // The bone's, at each cutoff.
}

pub fn Section.total(self) -> Counts { counts.total(@rings) }

// The running totals for up to `lanes` cutoffs. The lanes that are left over are never read.
type Group {
  cutoffs: [u16; lanes],
  row: RowSums = RowSums {},
  moments: [Moments; lanes] = [Moments {}; lanes],
  bone_by_ring: List<[u32; lanes]>,
}

fn Group.new(cutoffs: [u16], ring_count: RingCount) -> Group {
  var padded = [u16(0); lanes]
  padded[..cutoffs.size].copy_from(cutoffs)
  Group { cutoffs: padded, bone_by_ring: List.filled(ring_count, [u32(0); lanes]) }
}

// No sum wraps, since even the largest picture has fewer than 2^32 pixels.
simd fn Group.add_runs(edit self, row: [u16], runs: [Run], ring: Size) {
  edit bone = @bone_by_ring[ring]
  for run in runs {
    sums = tally.sum_run(row, run.from, run.to, @cutoffs)
    for lane in 0..lanes {
      bone[lane] = bone[lane] +% sums.count[lane]
      @row.count[lane] = @row.count[lane] +% sums.count[lane]
      @row.x[lane] = @row.x[lane] +% sums.x[lane]
      @row.xx[lane] = @row.xx[lane] +% sums.xx[lane]
    }
  }
}

fn Group.end_row(edit self, y: Coordinate) {
  for lane in 0..lanes {
    @moments[lane].add_row(y, @row.count[lane], @row.x[lane], Int(@row.xx[lane]))
  }

  @row = RowSums {}
}

simd fn decode_row(stored: [u8], encoding: Encoding, edit row: [u16]) {
  if encoding is :little_endian and 2 * row.size <= stored.size {
    for x in 0..row.size { row[x] = stored.load_le16(2 * x) }
  } else {
    for x in 0..row.size { row[x] = encoding.sample(stored, x) }
  }
}

// `outline` has to be filled already. A pixel is bone if it's at least as bright as the cutoff.
pub fn measure(
  scan: Picture,
  outline: Region,
  damage: Region,
  cutoffs: [u16],
  ring_count: RingCount,
) -> Section {
  require outline.width == scan.width, outline.height() == scan.height
  require damage.width == scan.width, damage.height() == scan.height

  var groups = cutoffs.chunks(lanes).map(chunk => Group(chunk, ring_count))
  var intact_by_ring = List.filled(ring_count, 0), damaged_by_ring = List.filled(ring_count, 0)
  if Rings.of(outline, ring_count) is some(layout) {
    var row = List.filled(scan.width, u16(0)), intact = List<Run>(), damaged = List<Run>()
    step = scan.rows_per_read()
    var stored = List.filled(step * scan.row_size(), u8(0)), top: Size = 0, bottom: Size = 0
    for y in 0..scan.height {
      if outline.row(y).is_empty() { continue }
      if y >= bottom {
        (top, bottom) = (y, min(y + step, scan.height))
        scan.read_rows(top, bottom, edit stored)
      }

      decode_row(stored[(y - top) * scan.row_size()..], scan.encoding, edit row)
      layout.each_in_row(y, (ring, runs) => {
        region.split(runs, damage.row(y), edit damaged, edit intact)
        intact_by_ring[ring] += intact.sum(run => run.size())
        damaged_by_ring[ring] += damaged.sum(run => run.size())
        for edit group in groups { group.add_runs(row, intact, ring) }
      })

      for edit group in groups { group.end_row(y) }
    }
  }

  scan.check_unchanged()
  Section {
    rings: List.filled_by(ring_count, ring => Counts {
      intact: intact_by_ring[ring],
      damaged: damaged_by_ring[ring],
      bone: List.filled_by(cutoffs.size, i => groups[i / lanes].bone_by_ring[ring][i % lanes]),
    }),
    moments: List.filled_by(cutoffs.size, i => groups[i / lanes].moments[i % lanes]),
  }
}
