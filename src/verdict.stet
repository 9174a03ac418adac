// Decides whether one specimen may be called more compact than another.
import ./counts { Counts }

pub type Verdict =
  | more_compact  // at every cutoff
  | less_compact  // at every cutoff
  | equal         // at every cutoff
  | depends       // on the cutoff, even if only by a tie
  | unmeasured    // One of the two has no intact pixel, or no cutoff was tested.

// Whether `a` has the greater fraction of bone at cutoff `i`, with no rounding.
spec fn leads(a: Counts, b: Counts, i: Int) -> Bool { a.bone[i] * b.intact > b.bone[i] * a.intact }

spec fn is_measured(area: Counts) -> Bool { area.intact > 0 and area.bone.size > 0 }

// How `a` compares with `b`. Both have to be measured at the same cutoffs.
pub fn of(a: Counts, b: Counts) -> Verdict {
  require a.bone.size == b.bone.size
  claim never panics
  claim (result is :unmeasured) == not (is_measured(a) and is_measured(b))
  claim if result is not :unmeasured {
    (result is :more_compact) == (every i in 0..a.bone.size { leads(a, b, i) })
      and (result is :less_compact) == (every i in 0..a.bone.size { leads(b, a, i) })
      and (result is :equal)
        == (every i in 0..a.bone.size { not leads(a, b, i) and not leads(b, a, i) })
  }

  if a.intact == 0 or b.intact == 0 or a.bone.is_empty() { return :unmeasured }
  first = lead(a, b, 0)
  for i in 1..a.bone.size {
    if lead(a, b, i) != first { return :depends }
  }

  match first {
    :ahead => :more_compact
    :behind => :less_compact
    :tied => :equal
  }
}

pub type Lead = ahead | behind | tied

// How `a` stands against `b` at one cutoff.
pub fn lead(a: Counts, b: Counts, i: Size) -> Lead {
  require i < a.bone.size, i < b.bone.size
  claim (result is :ahead) == leads(a, b, i) and (result is :behind) == leads(b, a, i)

  (ours, theirs) = (i128(a.bone[i]) * b.intact, i128(b.bone[i]) * a.intact)
  if ours > theirs { :ahead } else if ours < theirs { :behind } else { :tied }
}

// The claims below are about what would mislead a researcher, whatever the rule is.

pub proof fn order_of_naming_does_not_matter(a: Counts, b: Counts) {
  require a.bone.size == b.bone.size
  claim (of(a, b) is :more_compact) == (of(b, a) is :less_compact)
  claim not (of(a, b) is :more_compact and of(b, a) is :more_compact)
}

// With bone and cavity in the same proportions, neither size nor the count of damaged pixels wins.
pub proof fn size_and_damage_win_nothing(a: Counts, b: Counts, times: Size) {
  require a.bone.size == b.bone.size
  require a.intact == times * b.intact, every i in 0..a.bone.size { a.bone[i] == times * b.bone[i] }
  claim of(a, b) is :equal | :unmeasured
}

pub proof fn calls_never_go_in_a_circle(a: Counts, b: Counts, c: Counts) {
  require a.bone.size == b.bone.size, b.bone.size == c.bone.size
  claim if of(a, b) is :more_compact and of(b, c) is :more_compact { of(a, c) is :more_compact }
}
