// A list gives a level's first shortest solutions, and says whether it has any others.
import ./skating { Direction }

pub const max_listed = 32

pub type Extent = all | more | undecided

pub data Summary { length: Int, count: Int, extent: Extent }

pub fn summarize(listed: [List<Direction>], extent: Extent) -> Summary {
  require not listed.is_empty()

  Summary { length: listed[0].size, count: listed.size, extent }
}
