// Splits an integer's digits into groups.

import ./pattern { GroupSizes }

// Returns the size of each group, from left to right. There's just one unless at least `minimum`
// digits come before the group that's next to the decimal separator.
pub fn split(count: Size, sizes: GroupSizes?, minimum: Size) -> List<Size> {
  require count >= 1

  // Every digit is in a group, and no separator comes first, last or next to another.
  claim result.sum() == count and every size in result { size >= 1 }
  claim if sizes is some(wanted) and count - wanted.first >= max(minimum, 1) {
    result.size >= 2
      and result[result.size - 1] == wanted.first
      and result[0] <= wanted.later
      and every at in 1..result.size - 1 { result[at] == wanted.later }
  } else {
    result.size == 1
  }

  wanted = sizes else return [count]
  rest = count - wanted.first
  if rest < max(minimum, 1) { return [count] }

  var groups: List<Size> = [(rest - 1) % wanted.later + 1]
  groups.grow_by((rest - 1) / wanted.later, wanted.later)
  groups.push(wanted.first)
  groups
}
