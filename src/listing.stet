// Lists such as "1 to 3, 7", in which neighbors are written together.

pub type Listing = List<List<Text>>

// The names of the items that are to be listed, in groups of neighbors.
pub fn of<T>(items: [T], is_listed: fn(T) -> Bool, name: fn(T) -> Text) -> Listing {
  claim result.flat_map(group => group) == items.filter(is_listed).map(name)

  var groups = List<List<Text>>(), current = List<Text>()
  for _done, next in items {
    invariant groups.flat_map(group => group) + current
      == items[.._done].filter(is_listed).map(name)

    if is_listed(next) {
      current.push(name(next))
    } else if not current.is_empty() {
      groups.push(replace(edit current, []))
    }
  }

  if not current.is_empty() { groups.push(current) }
  groups
}

pub fn text(groups: Listing) -> Text {
  groups
    .map(group => if group is [only] { "{only}" } else { "{group[0]} to {group[group.size - 1]}" })
    .join(", ")
}

expect text(of([1, 2, 3, 0, 0, 6, 0, 8, 9], n => n > 0, n => "{n}")) == "1 to 3, 6, 8 to 9"
expect of([0, 0], n => n > 0, n => "{n}").is_empty()
