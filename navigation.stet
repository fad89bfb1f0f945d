// Finds an option's neighbors, across groups that may be empty. A place is the position of a group,
// and of an option within it.

must only panic explicitly

import ./group { Group, OptionKey }

// Returns the place after an option, or the first place if there's no option to start from.
internal fn next<T: Owned>(groups: [Group<T>], key: OptionKey?) -> (Size, Size)? {
  var first_group: Size = 0
  if place_of(groups, key) is some((group, index)) {
    if index + 1 < groups[group].suggestions.size { return (group, index + 1) }
    first_group = group + 1
  }

  for group in first_group..groups.size {
    if not groups[group].suggestions.is_empty() { return (group, 0) }
  }

  none
}

// Returns the place before an option, or the last place if there's no option to start from.
internal fn previous<T: Owned>(groups: [Group<T>], key: OptionKey?) -> (Size, Size)? {
  var end_group = groups.size
  if place_of(groups, key) is some((group, index)) {
    if index > 0 { return (group, index - 1) }
    end_group = group
  }

  for group in reverse 0..end_group {
    size = groups[group].suggestions.size
    if size > 0 { return (group, size - 1) }
  }

  none
}

internal fn place_of<T: Owned>(groups: [Group<T>], key: OptionKey?) -> (Size, Size)? {
  sought = try key
  group = try groups.get(sought.group)
  (sought.group, try group.find(sought.id))
}
