// The report on several specimens: their compactness, and a verdict on each pair or a ranking.
import printf
import ./counts { Counts, is_more_compact }
import ./ranking { Ranking }
import ./listing { Listing }
import ./tables { Row }
import ./verdict { Lead }
import ./zones { Sharing, Zones, Zoning }

// `left_out` has the names of the slices that aren't in `pooled`.
pub data Compared { name: Text, pooled: Counts, left_out: Listing }

// The same, for a comparison stretch by stretch.
pub data Zoned { name: Text, zones: Zones, left_out: Listing }

// A stretch or the whole rib, in which only shared zones are counted.
pub data Place { name: Text, unshared_rings: Listing }

// A report for each stretch, and then one for the whole rib.
pub fn report_by_stretch(
  specimens: [Zoned],
  cutoffs: [u16],
  zoning: Zoning,
  wants_ranking: Bool,
) -> Text {
  // Every report is on all the specimens, and on the zones that all of them share.
  claim before stretch_report(ribs, tested, used, _, is_ranked) {
    ribs == specimens
      and is_ranked == wants_ranking
      and tested == cutoffs
      and zoning.is_sharing(specimens.map(rib => rib.zones), used)
  }

  claim before whole_rib_report(ribs, tested, used, is_ranked) {
    ribs == specimens
      and is_ranked == wants_ranking
      and tested == cutoffs
      and zoning.is_sharing(specimens.map(rib => rib.zones), used)
  }

  sharing = zoning.sharing(specimens.map(rib => rib.zones))
  var text = ""
  for stretch in 0..sharing.size {
    text.add("{stretch_report(specimens, cutoffs, sharing, stretch, wants_ranking)}\n")
  }

  text + whole_rib_report(specimens, cutoffs, sharing, wants_ranking)
}

fn stretch_report(
  specimens: [Zoned],
  cutoffs: [u16],
  sharing: Sharing,
  stretch: Size,
  wants_ranking: Bool,
) -> Text {
  require stretch < sharing.size, every rib in specimens { stretch < rib.zones.by_stretch.size }

  // Each name has its own counts over the shared rings, and the others are listed.
  claim before report(named, tested, place, is_ranked) {
    tested == cutoffs
      and is_ranked == wants_ranking
      and place is some(here)
      and lists_unshared(sharing[stretch], here.unshared_rings)
      and named.size == specimens.size
      and every i, rib in specimens {
        named[i].name == rib.name
          and zones.is_pooled(rib.zones.by_stretch[stretch], sharing[stretch], named[i].pooled)
      }
  }

  compared = specimens.map(rib => {
    Compared { name: rib.name, pooled: rib.zones.stretch_total(stretch, sharing), left_out: [] }
  })

  name = tables.span_name(stretch, sharing.size)
  report(
    compared,
    cutoffs,
    Place { name, unshared_rings: unshared(sharing[stretch]) },
    wants_ranking,
  )
}

// Rings are numbered from 1.
spec fn lists_unshared(is_shared: [Bool], listed: Listing) -> Bool {
  listed.flat_map(group => group)
    == range_list(1, is_shared.size + 1)
      .filter(number => is_shared.get(number - 1) == false)
      .map(number => ring_name(number))
}

fn unshared(is_shared: [Bool]) -> Listing {
  claim lists_unshared(is_shared, result)

  numbers = List.filled_by(is_shared.size, ring => ring + 1)
  prove identical(numbers, range_list(1, is_shared.size + 1))
  listing.of(numbers, number => not is_shared[number - 1], number => ring_name(number))
}

fn ring_name(number: Int) -> Text { "{number}" }

fn whole_rib_report(
  specimens: [Zoned],
  cutoffs: [u16],
  sharing: Sharing,
  wants_ranking: Bool,
) -> Text {
  claim before report(named, tested, _, is_ranked) {
    tested == cutoffs
      and is_ranked == wants_ranking
      and named.size == specimens.size
      and every i, rib in specimens {
        named[i].name == rib.name
          and named[i].left_out == rib.left_out
          and rib.zones.is_total(sharing, named[i].pooled)
      }
  }

  compared = specimens.map(rib => {
    Compared { name: rib.name, pooled: rib.zones.total(sharing), left_out: rib.left_out }
  })

  report(compared, cutoffs, Place { name: "Whole rib", unshared_rings: [] }, wants_ranking)
}

pub fn report(
  specimens: [Compared],
  cutoffs: [u16],
  place: Place? = none,
  wants_ranking: Bool = false,
) -> Text {
  // Each name is judged by its own counts.
  claim before conclusions(judged, tested, _, is_ranked) {
    tested == cutoffs
      and is_ranked == wants_ranking
      and judged == specimens.map(rib => Row { name: rib.name, counts: rib.pooled })
  }

  is_zoned = place is not none
  prefix = if place is some(named) { "{named.name}: " } else { "" }
  uncounted = if is_zoned { "unused" } else { "damaged" }
  totals = specimens.map(rib => Row { name: rib.name, counts: rib.pooled })
  title = "{prefix}Compactness, % by cutoff"
  var text = tables.compactness(title, "specimen", cutoffs, totals, uncounted)
  text.add("{tables.bar_legend}\n")
  if place?.unshared_rings is some(rings) and not rings.is_empty() {
    text.add("Rings not shared: {listing.text(rings)}.\n")
  }

  verdicts = conclusions(totals, cutoffs, is_zoned, wants_ranking).map(line => "{prefix}{line}")
  for line in specimens.filter_map(rib => left_out_line(rib)) + [""] + verdicts {
    text.add("{printf.replace_control_chars(line)}\n")
  }

  text
}

fn left_out_line(rib: Compared) -> Text? {
  if rib.left_out.is_empty() { return none }
  "All-black outlines left out of {rib.name}: {listing.text(rib.left_out)}."
}

fn conclusions(
  specimens: [Row],
  cutoffs: [u16],
  is_zoned: Bool,
  wants_ranking: Bool,
) -> List<Text> {
  // Any ranking is of these specimens' own counts. With none, every pair gets a sentence.
  claim before sentences(judged, tested, _, used) {
    judged == specimens
      and tested == cutoffs
      and (used is not none) == wants_ranking
      and if used is some(found) { found == ranking.of(specimens.map(rib => rib.counts)) }
  }

  claim before ranking_lines(named, used) {
    named == specimens.map(rib => tables.shown_name(rib.name))
      and used == ranking.of(specimens.map(rib => rib.counts))
  }

  if not wants_ranking { return sentences(specimens, cutoffs, is_zoned, none) }
  ranked = ranking.of(specimens.map(rib => rib.counts))
  names = specimens.map(rib => tables.shown_name(rib.name))
  ranking_lines(names, ranked) + sentences(specimens, cutoffs, is_zoned, ranked)
}

fn ranking_lines(names: [Text], ranked: Ranking) -> List<Text> {
  ranks = ranked.by_rank().map(rank => name_list(names, rank))
  unranked = ranked.unranked()
  var lines = List<Text>()
  if not ranks.is_empty() { lines.push("Most to least compact: {ranks.join(" > ")}.") }
  if not unranked.is_empty() {
    lines.push("Nothing to rank in {name_list(names, unranked)}.")
  }

  lines
}

fn name_list(names: [Text], positions: [Size]) -> Text { positions.map(at => names[at]).join(", ") }

// A ranking stands in for the sentences, except within a rank.
fn needs_sentence(ranked: Ranking?, i: Size, j: Size) -> Bool {
  claim result == (ranked is none or (ranked is some(found) and found.share_rank(i, j)))

  ranked?.share_rank(i, j) else true
}

// Every pair that needs one gets a fair sentence, and nothing else is said.
fn sentences(specimens: [Row], cutoffs: [u16], is_zoned: Bool, ranked: Ranking?) -> List<Text> {
  require if ranked is some(found) { found.ranks.size == specimens.size }
  claim every j in 0..specimens.size {
    every i in 0..j {
      if needs_sentence(ranked, i, j) { judges(result, specimens[i], specimens[j]) }
    }
  }

  claim every line in result {
    any j in 0..specimens.size {
      any i in 0..j {
        needs_sentence(ranked, i, j) and is_fair(line, specimens[i], specimens[j])
      }
    }
  }

  var lines = List<Text>()
  for i, first in specimens {
    invariant every b in 0..specimens.size {
      every a in 0..min(b, i) {
        if needs_sentence(ranked, a, b) { judges(lines, specimens[a], specimens[b]) }
      }
    }

    for j in i + 1..specimens.size {
      if needs_sentence(ranked, i, j) {
        lines.push(sentence(first, specimens[j], cutoffs, is_zoned))
      }
    }
  }

  lines
}

spec fn judges(lines: [Text], first: Row, second: Row) -> Bool {
  any line in lines { is_fair(line, first, second) }
}

// Whether a sentence names the one that's more compact first, or else makes no call.
spec fn is_fair(line: [u8], first: Row, second: Row) -> Bool {
  (a, b) = (first.counts, second.counts)
  if is_more_compact(a, b) {
    line.starts_with("{first.name} is more compact than {second.name} at every cutoff")
  } else if is_more_compact(b, a) {
    line.starts_with("{second.name} is more compact than {first.name} at every cutoff")
  } else {
    line.starts_with("No call on {first.name} and {second.name}: ")
  }
}

fn sentence(first: Row, second: Row, cutoffs: [u16], is_zoned: Bool) -> Text {
  require first.counts.bone.size == cutoffs.size, second.counts.bone.size == cutoffs.size
  claim is_fair(result, first, second)

  (a, b) = (first.counts, second.counts)
  no_call = "No call on {first.name} and {second.name}"
  match verdict.of(a, b) {
    :more_compact => call(first, second)
    :less_compact => call(second, first)
    :equal => "{no_call}: they tie at every cutoff."
    // Every specimen has an intact pixel in any zone that's shared.
    :unmeasured if is_zoned => "{no_call}: no zone is shared."
    :unmeasured =>
      "{no_call}: {if a.intact == 0 { first.name } else { second.name }} has no intact pixels."
    :depends => {
      standings = Lead.all.filter_map(lead => {
        at = List.filled_by(cutoffs.size, i => i).filter(i => verdict.lead(a, b, i) == lead)
        if at.is_empty() { return none }
        standing = match lead {
          :ahead => "{first.name} leads"
          :behind => "{second.name} leads"
          :tied => "they tie"
        }

        "{standing} at {at.map(i => "{cutoffs[i]}").join(", ")}"
      })

      "{no_call}: {standings.join("; ")}."
    }
  }
}

fn call(more: Row, less: Row) -> Text {
  margins = List.filled_by(more.counts.bone.size, i => margin(more.counts, less.counts, i)).sorted()
  (least, most) = (points(margins[0]), points(margins[margins.size - 1]))
  amount = if least == most { least } else { "{least} to {most}" }
  "{more.name} is more compact than {less.name} at every cutoff, by {amount} points."
}

// The lead at one cutoff, in whole twentieths of a point. That's enough to round it to tenths.
fn margin(more: Counts, less: Counts, i: Size) -> Int {
  lead = i128(more.bone[i]) * less.intact - i128(less.bone[i]) * more.intact
  Int(2000 * lead / (i128(more.intact) * less.intact))
}

// A lead that's real never prints as 0.0.
fn points(twentieths: Int) -> Text {
  tenths = (twentieths + 1) / 2
  if twentieths < 2 { "under 0.1" } else { "{tenths / 10}.{tenths % 10}" }
}
