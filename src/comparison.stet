// The report on several specimens: their compactness, and a verdict on each pair.
import printf
import ./counts { Counts }
import ./tables
import ./verdict { Lead }

pub fn report(specimens: [(Text, Counts)], cutoffs: [u16]) -> Text {
  var text = tables.compactness("Compactness, % by cutoff", "specimen", cutoffs, specimens)
  text.add("{tables.bar_legend}\n\n")
  for i, (a_name, a) in specimens {
    for (b_name, b) in specimens[i + 1..] {
      text.add("{printf.replace_control_chars(sentence(a_name, a, b_name, b, cutoffs))}\n")
    }
  }

  text
}

fn sentence(a_name: Str, a: Counts, b_name: Str, b: Counts, cutoffs: [u16]) -> Text {
  no_call = "No call on {a_name} and {b_name}"
  match verdict.of(a, b) {
    :more_compact => call(a_name, a, b_name, b)
    :less_compact => call(b_name, b, a_name, a)
    :equal => "{no_call}: they tie at every cutoff."
    :unmeasured => "{no_call}: {if a.intact == 0 { a_name } else { b_name }} has no intact pixels."
    :depends => {
      standings = Lead.all.filter_map(lead => {
        at = List.filled_by(cutoffs.size, i => i).filter(i => verdict.lead(a, b, i) == lead)
        if at.is_empty() { return none }
        standing = match lead {
          :ahead => "{a_name} leads"
          :behind => "{b_name} leads"
          :tied => "they tie"
        }

        "{standing} at {at.map(i => "{cutoffs[i]}").join(", ")}"
      })

      "{no_call}: {standings.join("; ")}."
    }
  }
}

fn call(more_name: Str, more: Counts, less_name: Str, less: Counts) -> Text {
  margins = List
    .filled_by(more.bone.size, i => {
      100.0 * (F64(more.bone[i]) / F64(more.intact) - F64(less.bone[i]) / F64(less.intact))
    })
    .sorted_by(margin => margin)

  (least, most) = (points(margins[0]), points(margins[margins.size - 1]))
  amount = if least == most { least } else { "{least} to {most}" }
  "{more_name} is more compact than {less_name} at every cutoff, by {amount} points."
}

// A lead that's real never prints as 0.0.
fn points(margin: F64) -> Text {
  if margin < 0.1 { "under 0.1" } else { margin.to_fixed(1) }
}
