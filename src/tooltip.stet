// The words that a user gets by pointing at a shape that stands for several things.

pub const max_listed = 5

// A line for each of the first few items, and how many more there are out of `count`.
pub fn summary<T>(items: [T], count: Int, describe: fn(T) -> Text) -> Text {
  var lines = items.first_items(max_listed).map(item => describe(item))
  if count > max_listed { lines.push("and {count - max_listed} more") }
  lines.join("\n")
}
