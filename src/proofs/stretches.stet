// Facts about stretches that follow one another.
part of stretches

proof fn joined_once(all: [Stretch], count: Size, at: Size) {
  require 1 <= count <= all.size
  require every index in 1..all.size { all[index].start == all[index - 1].end }
  decreases count
  claim all[0].start <= all[count - 1].end
  claim all[..count].count(stretch => stretch.has(at))
    == Int(all[0].start <= at < all[count - 1].end)

  if count > 1 { joined_once(all, count - 1, at) }
}

proof fn joined_sum(all: [Stretch], count: Size, rib: Specimen, mark: Size) {
  require 1 <= count <= all.size, covers(all, rib)
  decreases count
  claim rib.slices[..all[0].start].sum(slice => slice.section.total_count(mark))
      + all[..count].sum(stretch => stretch.total_count(rib, mark))
    == rib.slices[..all[count - 1].end].sum(slice => slice.section.total_count(mark))

  if count > 1 { joined_sum(all, count - 1, rib, mark) }
}
