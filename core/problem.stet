// The one type that every call in the package fails with.

pub type Problem =
  | no_parts
  | repeated_part(Text)
  | unknown_part(Text)
  | bad_amount(Text)
  | zero_amount(Text)
  | all_zero
  | bad_policy
  | no_room
  | unmatched_part(Text)
  | not_finite
  | negative_total
  | no_samples
  | bad_weight(Int)
  | too_few_times
  | empty_group(Int)
  | crossing_contrast(Int)
  | wrong_coordinate_count(Int)
  | another_basis
  | too_extreme
  | no_members(Text)
  | repeated_group(Text)
  | repeated_member(Text)
  | group_within_itself(Text)
  | unknown_member(Text)
  | group_named_as_part(Text)
  | fewer_units_than_parts(Int)
  | no_units_to_spare

pub Problem is Shown {
  fn text(self) -> Text {
    match self {
      :no_parts => "there has to be at least one part"
      :repeated_part(name) => "the part \"{name}\" is named twice"
      :unknown_part(name) => "there's no part named \"{name}\""
      :bad_amount(name) => "the amount of \"{name}\" is negative or isn't a finite number"
      :zero_amount(name) =>
        "the amount of \"{name}\" is zero, and no replacement is declared for it"
      :all_zero => "every amount is zero, so there's no whole to take shares of"
      :bad_policy =>
        "a zero's replacement has to be a finite amount above 0, or a share between 0 and 1"
      :no_room => "the shares that replace zeros would take up the whole"
      :unmatched_part(name) => "the part \"{name}\" is in one whole and not in the other"
      :not_finite => "a number is infinite or NaN"
      :negative_total => "the total can't be negative"
      :no_samples => "there has to be at least one sample, with a weight above 0"
      :bad_weight(at) => "the weight at index {at} is negative or isn't a finite number"
      :too_few_times => "a trend needs samples from at least two different times"
      :empty_group(at) => "the contrast at index {at} has a group with no parts"
      :crossing_contrast(at) =>
        "the contrast at index {at} overlaps another, and neither is within one group of the other"
      :wrong_coordinate_count(expected) =>
        "the basis takes {expected.with_noun("coordinate", "coordinates")}"
      :another_basis => "these coordinates were made by another basis"
      :too_extreme => "one part would be more than 2^1000 times another"
      :no_members(name) => "the group \"{name}\" has no members"
      :repeated_group(name) => "there are two groups named \"{name}\""
      :repeated_member(name) => "the member \"{name}\" is listed twice"
      :group_within_itself(name) => "the group \"{name}\" is within itself"
      :unknown_member(name) => "the member \"{name}\" is neither a group nor a part"
      :group_named_as_part(name) => "the group \"{name}\" has the name of a part"
      :fewer_units_than_parts(count) =>
        "the total is less than the number of parts, {count}, so they can't each show at least 1"
      :no_units_to_spare =>
        "showing every part as at least 1 would put a part more than one unit below its share"
    }
  }
}
