// The report on several specimens: their compactness, and a verdict on each pair or a ranking.
import printf
import ./counts { Counts, is_more_compact }
import ./listing { Listing }
import ./ranking { Ranking }
import ./tables { Row }
import ./verdict { Lead }
import ./zones { Pooled, Sharing, Zones, Zoning }

// How specimens are to be compared. With no zoning, each rib is one zone that's always counted.
pub data Request { cutoffs: [u16], zoning: Zoning? = none, wants_ranking: Bool = false }

// One specimen. `left_out` has the names of the slices that add no pixel to its zones.
pub data Compared { name: Text, zones: Zones, left_out: Listing }

// What one table and its conclusions are about.
type Place = stretch(Size) | whole_rib

// A report for each stretch, if there are any, and then one for the whole rib.
pub fn Request.report(self, specimens: [Compared]) -> Text {
  // Every report is as requested, on all the specimens, and on the zones that all of them share.
  claim before Request.report_on(asked, _, ribs, used) {
    asked == self
      and ribs == specimens
      and if @zoning is some(zoning) {
        zoning.is_sharing(specimens.map(rib => rib.zones), used)
      } else {
        used == [[true]]
      }
  }

  zoning = @zoning else return @report_on(:whole_rib, specimens, [[true]])
  sharing = zoning.sharing(specimens.map(rib => rib.zones))
  var text = ""
  for stretch in 0..sharing.size {
    text.add("{@report_on(:stretch(stretch), specimens, sharing)}\n")
  }

  text + @report_on(:whole_rib, specimens, sharing)
}

fn Request.report_on(self, place: Place, specimens: [Compared], sharing: Sharing) -> Text {
  // Each name is judged by its own counts, over the shared zones of this place.
  claim before Request.conclusions(asked, judged) {
    asked == self
      and judged.size == specimens.size
      and every i, rib in specimens { place.is_row(rib, sharing, judged[i]) }
  }

  // A stretch's other rings are listed.
  claim before unshared_line(listed) {
    place is :stretch(index) and index < sharing.size and lists_unshared(sharing[index], listed)
  }

  rows = specimens.map(rib => place.row(rib, sharing))
  prefix = if @zoning is none { "" } else { "{place.title(sharing)}: " }
  uncounted = if @zoning is none { "damaged" } else { "unused" }
  title = "{prefix}Compactness, % by cutoff"
  var text = tables.compactness(title, "specimen", @cutoffs, rows, uncounted)
  text.add("{tables.bar_legend}\n")

  notes: List<Text?> = match place {
    :stretch(index) => [unshared_line(unshared(sharing[index]))]
    :whole_rib => specimens.map(rib => left_out_line(rib))
  }

  verdicts = @conclusions(rows).map(line => "{prefix}{line}")
  for line in notes.filter_map(note => note) + [""] + verdicts {
    text.add("{printf.replace_control_chars(line)}\n")
  }

  text
}

fn Place.title(self, sharing: Sharing) -> Text {
  match self {
    :stretch(index) => tables.span_name(index, sharing.size)
    :whole_rib => "Whole rib"
  }
}

// Whether a row has the specimen's name, and its counts over the shared zones of this place.
spec fn Place.is_row(self, rib: Compared, sharing: Sharing, row: Row) -> Bool {
  pooled = Pooled { shared: row.counts, unshared: row.unshared }
  row.name == rib.name and match self {
    :stretch(index) => index < rib.zones.by_stretch.size
      and index < sharing.size
      and zones.is_pooled(rib.zones.by_stretch[index], sharing[index], pooled)
    :whole_rib => rib.zones.is_total(sharing, pooled)
  }
}

fn Place.row(self, rib: Compared, sharing: Sharing) -> Row {
  claim @is_row(rib, sharing, result)

  pooled = match self {
    :stretch(index) => rib.zones.stretch_total(index, sharing)
    :whole_rib => rib.zones.total(sharing)
  }

  Row { name: rib.name, counts: pooled.shared, unshared: pooled.unshared }
}

// Rings are numbered from 1.
spec fn lists_unshared(is_shared: [Bool], listed: Listing) -> Bool {
  listed.flat_map(group => group)
    == range_list(1, is_shared.size + 1)
      .filter(number => is_shared.get(number - 1) == false)
      .map(number => ring_name(number))
}

fn unshared(is_shared: [Bool]) -> Listing {
  claim lists_unshared(is_shared, result)

  numbers = List.filled_by(is_shared.size, ring => ring + 1)
  prove identical(numbers, range_list(1, is_shared.size + 1))
  listing.of(numbers, number => not is_shared[number - 1], number => ring_name(number))
}

fn ring_name(number: Int) -> Text { "{number}" }

fn unshared_line(rings: Listing) -> Text? {
  if rings.is_empty() { return none }
  "Rings not shared: {listing.text(rings)}."
}

fn left_out_line(rib: Compared) -> Text? {
  if rib.left_out.is_empty() { return none }
  "All-black outlines left out of {rib.name}: {listing.text(rib.left_out)}."
}

fn Request.conclusions(self, rows: [Row]) -> List<Text> {
  // Any ranking is of these specimens' own counts. With none, every pair gets a sentence.
  claim before Request.sentences(asked, judged, used) {
    asked == self
      and judged == rows
      and (used is not none) == @wants_ranking
      and if used is some(found) { found == ranking.of(rows.map(row => row.counts)) }
  }

  claim before ranking_lines(named, used) {
    named == rows.map(row => tables.shown_name(row.name))
      and used == ranking.of(rows.map(row => row.counts))
  }

  if not @wants_ranking { return @sentences(rows, none) }
  ranked = ranking.of(rows.map(row => row.counts))
  names = rows.map(row => tables.shown_name(row.name))
  ranking_lines(names, ranked) + @sentences(rows, ranked)
}

fn ranking_lines(names: [Text], ranked: Ranking) -> List<Text> {
  ranks = ranked.by_rank().map(rank => name_list(names, rank))
  unranked = ranked.unranked()
  var lines = List<Text>()
  if not ranks.is_empty() { lines.push("Most to least compact: {ranks.join(" > ")}.") }
  if not unranked.is_empty() {
    lines.push("Nothing to rank in {name_list(names, unranked)}.")
  }

  lines
}

fn name_list(names: [Text], positions: [Size]) -> Text { positions.map(at => names[at]).join(", ") }

// A ranking stands in for the sentences, except within a rank.
fn needs_sentence(ranked: Ranking?, i: Size, j: Size) -> Bool {
  claim result == (ranked is none or (ranked is some(found) and found.share_rank(i, j)))

  ranked?.share_rank(i, j) else true
}

// Every pair that needs one gets a fair sentence, and nothing else is said.
fn Request.sentences(self, rows: [Row], ranked: Ranking?) -> List<Text> {
  require if ranked is some(found) { found.ranks.size == rows.size }
  claim every j in 0..rows.size {
    every i in 0..j {
      if needs_sentence(ranked, i, j) { judges(result, rows[i], rows[j]) }
    }
  }

  claim every line in result {
    any j in 0..rows.size {
      any i in 0..j {
        needs_sentence(ranked, i, j) and is_fair(line, rows[i], rows[j])
      }
    }
  }

  var lines = List<Text>()
  for i, first in rows {
    invariant every b in 0..rows.size {
      every a in 0..min(b, i) {
        if needs_sentence(ranked, a, b) { judges(lines, rows[a], rows[b]) }
      }
    }

    for j in i + 1..rows.size {
      if needs_sentence(ranked, i, j) { lines.push(@sentence(first, rows[j])) }
    }
  }

  lines
}

spec fn judges(lines: [Text], first: Row, second: Row) -> Bool {
  any line in lines { is_fair(line, first, second) }
}

// Whether a sentence names the one that's more compact first, or else makes no call.
spec fn is_fair(line: [u8], first: Row, second: Row) -> Bool {
  (a, b) = (first.counts, second.counts)
  if is_more_compact(a, b) {
    line.starts_with("{first.name} is more compact than {second.name} at every cutoff")
  } else if is_more_compact(b, a) {
    line.starts_with("{second.name} is more compact than {first.name} at every cutoff")
  } else {
    line.starts_with("No call on {first.name} and {second.name}: ")
  }
}

fn Request.sentence(self, first: Row, second: Row) -> Text {
  require first.counts.bone.size == @cutoffs.size, second.counts.bone.size == @cutoffs.size
  claim is_fair(result, first, second)

  (a, b) = (first.counts, second.counts)
  no_call = "No call on {first.name} and {second.name}"
  match verdict.of(a, b) {
    :more_compact => call(first, second)
    :less_compact => call(second, first)
    :equal => "{no_call}: they tie at every cutoff."
    // Every specimen has an intact pixel in any zone that's shared.
    :unmeasured if @zoning is not none => "{no_call}: no zone is shared."
    :unmeasured =>
      "{no_call}: {if a.intact == 0 { first.name } else { second.name }} has no intact pixels."
    :depends => {
      standings = Lead.all.filter_map(lead => {
        at = List.filled_by(@cutoffs.size, i => i).filter(i => verdict.lead(a, b, i) == lead)
        if at.is_empty() { return none }
        standing = match lead {
          :ahead => "{first.name} leads"
          :behind => "{second.name} leads"
          :tied => "they tie"
        }

        "{standing} at {at.map(i => "{@cutoffs[i]}").join(", ")}"
      })

      "{no_call}: {standings.join("; ")}."
    }
  }
}

fn call(more: Row, less: Row) -> Text {
  margins = List.filled_by(more.counts.bone.size, i => margin(more.counts, less.counts, i)).sorted()
  (least, most) = (points(margins[0]), points(margins[margins.size - 1]))
  amount = if least == most { least } else { "{least} to {most}" }
  "{more.name} is more compact than {less.name} at every cutoff, by {amount} points."
}

// The lead at one cutoff, in whole twentieths of a point. That's enough to round it to tenths.
fn margin(more: Counts, less: Counts, i: Size) -> Int {
  lead = i128(more.bone[i]) * less.intact - i128(less.bone[i]) * more.intact
  Int(2000 * lead / (i128(more.intact) * less.intact))
}

// A lead that's real never prints as 0.0.
fn points(twentieths: Int) -> Text {
  tenths = (twentieths + 1) / 2
  if twentieths < 2 { "under 0.1" } else { "{tenths / 10}.{tenths % 10}" }
}
