// Named groups of parts, which may hold other groups.

import ./problem { Problem }

// Each member is the name of a part or of another group.
pub data Group { name: Text, members: List<Text> }

// Groups that have been checked once, to be used on many wholes.
pub type Grouping {
  // Each group comes after the one that holds it.
  groups: Set<Text>,
  // The position of the group that lists each group, unless that's outermost.
  holders: List<Size?>,
  // The members that aren't groups, each with the position of the group that lists it.
  parts: Map<Text, Size>,
}

// The order of the groups and of their members doesn't count, and there may be no groups.
pub fn Grouping.new(declared: [Group]) -> Grouping fails Problem {
  var members_of = Map<Str, [Text]>(), holder_of = Map<Str, Str>()
  for group in declared {
    if group.members.is_empty() { fail :no_members(group.name) }
    if members_of.has(group.name) { fail :repeated_group(group.name) }
    members_of[group.name] = group.members
    for member in group.members {
      if holder_of.has(member) { fail :repeated_member(member) }
      holder_of[member] = group.name
    }
  }

  var groups = Set<Text>(), holders = List<Size?>(), parts = Map<Text, Size>()
  for group in declared {
    if not holder_of.has(group.name) and groups.add(group.name) { holders.push(none) }
  }

  // This works inward, a level at a time, so groups may be nested to any depth.
  var at = 0
  while at < groups.size {
    for member in members_of.get(groups.key_at(at)) else panic("only groups are added") {
      if not members_of.has(member) {
        parts[member] = at
      } else if groups.add(member) {
        holders.push(at)
      }
    }

    at += 1
  }

  if declared.first_where(group => not groups.has(group.name)) is some(missed) {
    fail :group_within_itself(cycle_above(missed.name, holder_of))
  }

  Grouping { groups, holders, parts }
}

// A group that no outermost one holds is either within itself, or within another that is. Going
// outward from it leads to one of those.
fn cycle_above(name: Str, holder_of: Map<Str, Str>) -> Text {
  var seen = Set<Str>(), group = name
  while seen.add(group) {
    group = holder_of.get(group) else panic("none of these is outermost")
  }

  group
}
