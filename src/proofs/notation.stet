// Why the ranges that are read from steps in the uniform style are those of the steps as typed.

part of notation

// Only the joints differ, and only a comma or a dot may stand for either a colon or a comma.
spec fn are_uniform_for(uniform: [Step], steps: [Step]) -> Bool {
  uniform.size <= steps.size and every at, step in uniform {
    step.digits == steps[at].digits
      and step.letters == steps[at].letters
      and step.bracketing == steps[at].bracketing
      and match step.joint {
        :dash => steps[at].joint is :dash
        :colon => steps[at].joint is :colon | :dot | :comma
        :comma => steps[at].joint is not :colon | :dash
        else => false
      }
  }
}

spec fn are_read_from(items: [Item], groups: [[Step]]) -> Bool {
  items.size <= groups.size and every at, item in items { spell_item(groups[at], item) }
}

proof fn item_is_typed(uniform: [Step], steps: [Step], item: Item) {
  require uniform.size == steps.size and are_uniform_for(uniform, steps)
  require is_one_item(uniform) and spell_item(uniform, item)

  claim spell_item(steps, item)
}

proof fn items_spell_ranges(
  steps: [Step],
  uniform: [Step],
  groups: [[Step]],
  items: [Item],
  ranges: [Range],
  carried: Int?,
  chapter: Int?,
  lengths: [Int],
  count: Int,
) {
  require uniform.size == steps.size and are_uniform_for(uniform, steps)
  require are_split_before(groups, uniform, :comma) and are_read_from(items, groups)
  require 0 <= count <= ranges.size and are_as_typed(items, carried, ranges, lengths)
  require carried is none or carried == chapter or (lengths.size == 1 and carried == 1)
  decreases count

  spec end = offset(groups, count)
  claim 0 <= end <= steps.size and spell_ranges(steps[..end], ranges[..count], chapter, lengths)

  if count > 0 {
    at = count - 1
    start = offset(groups, at)
    items_spell_ranges(steps, uniform, groups, items, ranges, carried, chapter, lengths, at)
    item_is_typed(groups[at], steps[start..end], items[at])
  }
}
