// Why a guess and a few steps find every brightness's level.
part of levels

spec fn is_right(tops: [u16; level_count], guess: Guess, steps: u8) -> Bool {
  (every level in 0..level_count { guess.at(tops[level]) <= level })
    and (every level in 0..level_count {
      tops[level] == 65_535 or guess.at(u16(tops[level] + 1)) + steps > level
    })
    and (every level in 1..level_count { tops[level - 1] <= tops[level] })
    and tops[max_cutoffs] == 65_535
}

proof fn counts_a_prefix(tops: [u16], brightness: u16) {
  require every i in 1..tops.size { tops[i - 1] <= tops[i] }
  claim every i in 0..tops.size {
    (i < tops.count(top => brightness > top)) == (tops[i] < brightness)
  }

  if tops.size > 0 { counts_a_prefix(tops[..tops.size - 1], brightness) }
}

proof fn guess_is_close(grader: Grader, brightness: u16) {
  claim grader.guess.at(brightness) <= grader.level_of(brightness)
  claim grader.level_of(brightness) <= grader.guess.at(brightness) + grader.steps
}

proof fn splits_above_a_top(grader: Grader, cutoff: u16) {
  require cutoff == 0 or any top in grader.tops { top + 1 == cutoff }
  claim grader.splits_at(cutoff)
}
