part of findings

proof fn groups_hold_all(entries: [Entry], groups: [Group], count: Int) {
  require are_groups(entries, groups), 0 <= count <= groups.size
  claim groups[..count].flat_map(group => group.part_of(entries))
    == entries[..(if count == 0 { 0 } else { groups[count - 1].to })]

  if count > 0 { groups_hold_all(entries, groups, count - 1) }
}
