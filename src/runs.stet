// Lists such as "1 to 3, 7", in which neighbors are written together.

pub type Runs = List<List<Text>>

// The names of the items that are to be listed, in runs of neighbors.
pub fn of<T>(items: [T], is_listed: fn(T) -> Bool, name: fn(T) -> Text) -> Runs {
  claim result.flat_map(run => run) == items.filter(is_listed).map(name)

  var runs = List<List<Text>>(), current = List<Text>()
  for _done, next in items {
    invariant runs.flat_map(run => run) + current == items[.._done].filter(is_listed).map(name)

    if is_listed(next) {
      current.push(name(next))
    } else if not current.is_empty() {
      runs.push(replace(edit current, []))
    }
  }

  if not current.is_empty() { runs.push(current) }
  runs
}

pub fn text(runs: Runs) -> Text {
  runs
    .map(run => if run is [only] { "{only}" } else { "{run[0]} to {run[run.size - 1]}" })
    .join(", ")
}

expect text(of([1, 2, 3, 0, 0, 6, 0, 8, 9], n => n > 0, n => "{n}")) == "1 to 3, 6, 8 to 9"
expect of([0, 0], n => n > 0, n => "{n}").is_empty()
