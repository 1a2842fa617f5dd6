// Named groups of parts, which may hold other groups.

import ./parts { Parts }
import ./problem { Problem }
import ./subtotals { Tree }

// Each member is the name of a part or of another group.
pub data Group { name: Text, members: List<Text> }

// Groups that have been checked once, to be used on many wholes.
pub type Grouping {
  // Each group comes after the one that holds it.
  groups: Set<Text>,
  // The position of the group that lists each group, unless that's outermost.
  holders: List<Size?>,
  // The position of the outermost group around each, which may be its own.
  outermost: List<Size>,
  // The members that aren't groups, each with the position of the group that lists it.
  listed_parts: Map<Text, Size>,
}
  claim @holders.size == @groups.size and @outermost.size == @groups.size
  claim every at, holder in @holders { holder is none or holder is some(group) and group < at }
  claim every group in @outermost { group < @groups.size }
  claim every _, group in @listed_parts { group < @groups.size }

// Whether each member is a group or one of the parts, and no group has a part's name.
pub spec fn fits(grouping: Grouping, whole: Parts) -> Bool {
  (every name in whole.names.value { not grouping.groups.has(name) })
    and every name, _ in grouping.listed_parts { whole.names.has(name) }
}

pub spec fn stands_alone(part: Str, grouping: Grouping) -> Bool {
  not grouping.listed_parts.has(part)
}

// The order of the groups and of their members doesn't count, and there may be no groups.
pub fn Grouping.new(declared: [Group]) -> Grouping fails Problem {
  var members_of = Map<Str, [Text]>(), holder_of = Map<Str, Str>()
  for group in declared {
    if group.members.is_empty() { fail :no_members(group.name) }
    if members_of.has(group.name) { fail :repeated_group(group.name) }
    members_of[group.name] = group.members
    for member in group.members {
      if holder_of.has(member) { fail :repeated_member(member) }
      holder_of[member] = group.name
    }
  }

  var groups = Set.of(declared.map(group => group.name).filter(name => not holder_of.has(name)))
  var holders = List<Size?>.filled(groups.size, none)
  var outermost = List.filled_by(groups.size, at => Size(at))
  var listed_parts = Map<Text, Size>()

  // This works inward, a level at a time, so groups may be nested to any depth.
  var at = 0
  while at < groups.size {
    invariant holders.size == groups.size and outermost.size == groups.size
    invariant every i, holder in holders { holder is none or holder is some(group) and group < i }
    invariant every group in outermost { group < groups.size }
    invariant every _, group in listed_parts { group < groups.size }

    for member in members_of.get(groups.key_at(at)) else panic("only groups are added") {
      if not members_of.has(member) {
        listed_parts[member] = at
      } else if groups.add(member) {
        holders.push(at)
        outermost.push(outermost[at])
      }
    }

    at += 1
  }

  if declared.first_where(group => not groups.has(group.name)) is some(missed) {
    fail :group_within_itself(cycle_above(missed.name, holder_of))
  }

  Grouping { groups, holders, outermost, listed_parts }
}

// Returns each outermost group and lone part, in the whole's order, with its parts' positions.
// It isn't a method, since users would see those.
pub fn merged_parts(grouping: Grouping, whole: Parts) -> Map<Str, List<Size>> fails Problem {
  claim succeeds == fits(grouping, whole)
  claim if succeeds {
    result.size > 0 and every position in 0..whole.size() {
      if stands_alone(whole.name_at(position), grouping) {
        result.get(whole.name_at(position)) is some(own) and own.size == 1 and own[0] == position
      }
    }
  }

  grouping.check_fit(whole)
  var merged = Map<Str, List<Size>>()
  for position in 0..whole.size() {
    invariant position == 0 or merged.size > 0
    invariant every done in 0..position {
      if stands_alone(whole.name_at(done), grouping) {
        merged.get(whole.name_at(done)) is some(own) and own.size == 1 and own[0] == done
      }
    }

    invariant every later in position..whole.size() { not merged.has(whole.name_at(later)) }

    merged.get_or_insert(grouping.merged_name(whole.name_at(position)), []).push(position)
  }

  merged
}

pub fn tree_of(grouping: Grouping, whole: Parts) -> Tree fails Problem {
  spec first_part = grouping.groups.size + 1

  claim succeeds == fits(grouping, whole)
  claim if succeeds {
    result.first_part == first_part and result.names.size == first_part + whole.size()
  }

  claim if succeeds {
    every at, holder in grouping.holders {
      result.names[at + 1] == grouping.groups.key_at(at)
        and result.holders[at + 1] == (holder else -1) + 1
    }
  }

  claim if succeeds {
    every at in 0..whole.size() {
      result.names[first_part + at] == whole.name_at(at)
        and result.holders[first_part + at]
          == (grouping.listed_parts.get(whole.name_at(at)) else -1) + 1
    }
  }

  grouping.check_fit(whole)
  parts = whole.names.keys()
  holders = [none] + grouping.holders + parts.map(name => grouping.listed_parts.get(name))
  Tree(
    names: [""] + grouping.groups.keys() + parts,
    holders: holders.map(holder => if holder is some(group) { group + 1 } else { 0 }),
    first_part: grouping.groups.size + 1,
  )
}

// The name of the outermost group around a part, or its own if it stands alone.
fn Grouping.merged_name(self, part: Str) -> Str {
  holder = @listed_parts.get(part) else return part
  @groups.key_at(@outermost[holder])
}

fn Grouping.check_fit(self, whole: Parts) fails Problem {
  claim succeeds == fits(self, whole)

  for name in whole.names.value {
    if @groups.has(name) { fail :group_named_as_part(name) }
  }

  for name, _ in @listed_parts {
    if not whole.names.has(name) { fail :unknown_member(name) }
  }
}

// A group that no outermost one holds is either within itself, or within another that is. Going
// outward from it leads to one of those.
fn cycle_above(name: Str, holder_of: Map<Str, Str>) -> Text {
  var seen = Set<Str>(), group = name
  while seen.add(group) {
    group = holder_of.get(group) else panic("none of these is outermost")
  }

  group
}
