// How a sentence refers to several things.

const most_named = 3

// A few things are named, and any more are only counted. `counted` says how many there are.
pub fn named_or_counted(take names: List<Text>, counted: Str) -> List<Text> {
  if names.size > most_named { [counted] } else { names }
}

expect named_or_counted(["A", "B", "C"], "3 items") == ["A", "B", "C"]
expect named_or_counted(["A", "B", "C", "D"], "4 items") == ["4 items"]
