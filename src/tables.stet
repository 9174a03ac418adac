// The pieces of the printed tables, which have a column for each cutoff.
import unicode
import ./counts { Counts }

// Stands where there's nothing to measure.
pub const missing = "-"

const bar_width = 20

pub fn percent(part: Size, whole: Size) -> F64? {
  if whole == 0 { none } else { 100.0 * F64(part) / F64(whole) }
}

pub fn fixed(value: F64?, places: Int) -> Text { value.map(v => v.to_fixed(places)) else missing }

// The damaged share of an area, as a percentage.
pub fn damaged(area: Counts) -> Text { fixed(percent(area.damaged, area.intact + area.damaged), 1) }

// The gap between the highest and lowest value, or none unless every cutoff has one.
pub fn spread(values: [F64?]) -> F64? {
  known = values.filter_map(value => value)
  if known.size < values.size { return none }
  (try known.max_by(value => value)) - (try known.min_by(value => value))
}

// Names one of `count` equal rings or stretches by how far along it is.
pub fn span_name(index: Size, count: Size) -> Text {
  edges = [index, index + 1].map(k => (100.0 * F64(k) / F64(count)).round_to(1))
  "{edges[0]}-{edges[1]}%"
}

pub fn header(before: [Text], cutoffs: [u16], after: [Text]) -> List<Text> {
  copy before + cutoffs.map(cutoff => "{cutoff}") + after
}

// The first column has names, and the others have numbers.
pub fn titled(title: Str, rows: [List<Text>]) -> Text {
  alignments = List.filled_by(rows[0].size, i => if i == 0 { unicode.Align.left } else { :right })
  "{title}\n{unicode.format_table(rows, alignments)}"
}

// A name as a table shows it, which is without control characters or direction marks.
pub fn shown_name(name: Str) -> Text { unicode.format_table([[name]], []).trim_suffix("\n") }

// A named area, such as a ring, a slice or a specimen. `unshared` is how many more pixels it has,
// in zones that aren't shared.
pub data Row { name: Text, counts: Counts, unshared: Size = 0 }

// The share of its pixels that its compactness leaves out, as a percentage.
fn Row.uncounted(self) -> Text {
  pixels = @counts.damaged + @unshared
  fixed(percent(pixels, @counts.intact + pixels), 1)
}

// Each row's compactness at each cutoff.
pub fn compactness(
  title: Str,
  heading: Str,
  cutoffs: [u16],
  areas: [Row],
  uncounted_heading: Str = "damaged",
) -> Text {
  var rows: List<List<Text>> = [header([heading, uncounted_heading], cutoffs, ["spread"])]
  for area in areas {
    percents = area.counts.bone.map(bone => percent(bone, area.counts.intact))
    var row: List<Text> = [area.name, area.uncounted()]
    row.append(percents.map(value => fixed(value, 1)))
    row.push(fixed(spread(percents), 1))
    if bar(area.counts) is some(drawn) { row.push(drawn) }
    rows.push(row)
  }

  titled(title, rows)
}

pub const bar_legend = "█ bone at every cutoff   ▒ depends on the cutoff   · never bone"

fn bar(area: Counts) -> Text? {
  if area.intact == 0 { return none }
  always = cells(try area.bone.min(), area.intact)
  ever = cells(try area.bone.max(), area.intact)
  "█".repeat(always) + "▒".repeat(ever - always) + "·".repeat(bar_width - ever)
}

fn cells(bone: Size, intact: Size) -> Size { (2 * bar_width * bone + intact) / (2 * intact) }

expect bar(Counts { intact: 40, damaged: 9, bone: [30, 10] }) == "█████▒▒▒▒▒▒▒▒▒▒·····"
expect spread([3.0, 7.5, 4.0]) == 4.5
expect spread([3.0, none]) is none
