// Records follow their samples into every result, and each sample is listed once.

import composition { Composition, ZeroPolicy, mean }
import random
import ./helpers { named, names, of, recorded_samples, replacing, with_a_zero }

test "the records follow a sample into whatever is computed from it" {
  (monday, tuesday) = (with_a_zero("Monday"), with_a_zero("Tuesday"))
  expect recorded_samples(monday.add(tuesday)) == ["Monday", "Tuesday"]
  expect recorded_samples(tuesday.subtract(monday)) == ["Monday", "Tuesday"]
  expect recorded_samples(of([1.0, 2.0, 3.0]).interpolate(monday, 0.5)) == ["Monday"]
  expect recorded_samples(monday.scale(2.0).drop("b")) == ["Monday"]
  expect recorded_samples(monday.add(monday)) == ["Monday"]
}

test "two samples with the same name, amounts and replacements count as one" {
  expect recorded_samples(with_a_zero("Monday").add(with_a_zero("Monday"))) == ["Monday"]
}

test "two samples with one name each keep their records" {
  expect replacing([1.0, 0.0], :amount(0.5))
      .add(replacing([2.0, 0.0], :amount(0.5)))
      .replacements().size
    == 2
  expect replacing([1.0, 0.0], :amount(0.5))
      .add(replacing([1.0, 0.0], :share(0.5)))
      .replacements().size
    == 2
}

type Slot = Int where 0 <= it < 12

test "however values are combined, no record is lost or repeated" (steps: List<(Slot, Slot)>) {
  var wholes = List.filled_by(12, at => with_a_zero("day {at}"))
  var model = List.filled_by(12, at => Set.of([Text("day {at}")]))
  for (to, from) in steps {
    wholes[to] = wholes[to].interpolate(wholes[from], 0.5)
    model[to] = model[to].union(model[from])
    expect recorded_samples(wholes[to]) == model[to].keys().sorted()
  }
}

test "large histories that overlap are merged" {
  days = List.filled_by(900, at => "day {at.zero_pad(3)}")
  samples = days.map(day => with_a_zero(day))
  (early, late) = (mean(samples[..600]), mean(samples[300..].reversed()))
  expect recorded_samples(late.subtract(early)) == days
}

test "samples are told apart by any one of their names, amounts and replacements" {
  samples = [
    Composition.replacing_zeros([("b", 0.0), ("ab", 1.0)], :amount(0.5), sample: "xa"),
    Composition.replacing_zeros([("b", 1.0), ("ab", 0.0)], :amount(0.5), sample: "x"),
    Composition.replacing_zeros([("b", 0.0), ("ab", 1.0)], :amount(0.5), sample: "x"),
    Composition.replacing_zeros([("b", 0.0), ("ab", 2.0)], :amount(0.5), sample: "x"),
    Composition.replacing_zeros([("b", 0.0), ("ab", 1.0)], :amount(0.25), sample: "x"),
    Composition.replacing_zeros([("b", 0.0), ("ab", 1.0)], :share(0.5), sample: "x"),
  ]

  listed = mean(samples[..] + samples).replacements()
  expect listed.size == samples.size
  for sample in samples { expect listed.has(sample.replacements()[0]) }
}

type Day = Int where 0 <= it <= 100
type Step = average_days(Slot, Day, Day) | average_slots(Slot, [Slot; 3]) | combine(Slot, Slot)

test "no record is lost or repeated when large means are combined" (steps: List<Step>) {
  days = List.filled_by(201, at => "day {at.zero_pad(3)}")
  samples = days.map(day => with_a_zero(day))
  var wholes = List.filled_by(12, at => mean(samples[at * 10..at * 10 + 40]))
  var model = List.filled_by(12, at => Set.of(days[at * 10..at * 10 + 40]))
  for step in steps {
    (to, whole, due) = match step {
      :average_days(slot, first, more) =>
        (slot, mean(samples[first..=first + more]), Set.of(days[first..=first + more]))
      :average_slots(slot, from) =>
        (slot, mean(from.map(at => wholes[at])), Set.of(from.flat_map(at => model[at].keys())))
      :combine(slot, from) =>
        (slot, wholes[slot].interpolate(wholes[from], 0.5), model[slot].union(model[from]))
    }

    expect recorded_samples(whole) == due.keys().sorted()
    wholes[to] = whole
    model[to] = due
  }
}

test "any number of overlapping means can go into one value" {
  days = List.filled_by(190, at => "day {at.zero_pad(3)}")
  samples = days.map(day => with_a_zero(day))
  windows = List.filled_by(151, at => mean(samples[at..at + 40]))
  var running = samples[0]
  for at, window in windows {
    running = running.interpolate(window, 0.5)
    expect recorded_samples(running) == days[..at + 40]
    expect recorded_samples(mean(windows[..=at])) == days[..at + 40]
  }
}

// These chains are long enough to be tidied several times, with tries both small and large.
test "no record is lost or repeated in a long loop over the same samples" {
  days = List.filled_by(1500, at => "day {at.zero_pad(4)}")
  samples = days.map(day => with_a_zero(day))
  (width, stride, is_by_mean) = (each(40, 600), each(0, 2), each(false, true))

  // A stride of 0 goes round the same means again and again, and 2 keeps making new ones.
  fillers = List.filled_by(70, at => mean(samples[at..at + 32]))
  var running = mean(fillers), due = Set.of(days[..101])
  for at in 0..400 {
    first = at * stride + at % 2 * 100
    window = mean(samples[first..first + width]).interpolate(fillers[at % 70], 0.5)
    running = if is_by_mean { mean([running, window]) } else { running.interpolate(window, 0.5) }
    due.extend(days[first..first + width])
    if at % 7 == 0 { expect recorded_samples(running) == due.keys().sorted() }
  }
}

test "samples with one name are listed in the same order, however they were combined" (seed: u8) {
  var samples = List.filled_by(80, at => replacing([1.0, 0.0], :amount(F64(at + 1))))
  listed = mean(samples).replacements()
  var rng = random.new(seed)
  rng.shuffle(edit samples)
  expect listed.size == 80
  expect mean(samples[..35]).add(mean(samples[30..70])).add(mean(samples[70..])).replacements()
    == listed
}

fn sample_of(name: Str, amounts: [(Str, F64)]) -> Composition {
  Composition.replacing_zeros(amounts, :amount(0.5), sample: name)
}

fn recorded_parts(whole: Composition) -> List<Text> {
  whole.replacements().map(record => record.part)
}

test "a sample is the same in another order, or with a zero of the other sign" {
  monday = sample_of("Monday", [("sleep", 8.0), ("care", 0.0), ("work", 16.0)])
  reordered = sample_of("Monday", [("work", 16.0), ("care", 0.0), ("sleep", 8.0)])
  negative = sample_of("Monday", [("sleep", 8.0), ("care", -0.0), ("work", 16.0)])
  another = sample_of("Monday", [("sleep", 16.0), ("care", 0.0), ("work", 8.0)])
  expect recorded_parts(mean([monday, reordered])) == ["care"]
  expect recorded_parts(mean([monday, negative])) == ["care"]
  expect recorded_parts(mean([monday, another])) == ["care", "care"]
}

test "a sample with its zeros in two orders is listed in one of them" {
  tuesday = sample_of("Tuesday", [("sleep", 8.0), ("care", 0.0), ("play", 0.0)])
  reordered = sample_of("Tuesday", [("play", 0.0), ("care", 0.0), ("sleep", 8.0)])
  expect recorded_parts(tuesday) == ["care", "play"]
  expect recorded_parts(reordered) == ["play", "care"]
  expect recorded_parts(mean([tuesday, reordered])).sorted() == ["care", "play"]
}

type Level = Int where 0 <= it <= 2

// There are few enough of these that two are often the same, or differ in just one way.
data Survey { is_monday: Bool, levels: [Level; 3], is_share: Bool }

fn Survey.name(self) -> Str {
  if @is_monday { "Monday" } else { "Tuesday" }
}

// Writes the sample down in any of the ways that mean the same.
fn Survey.whole(self, edit rng: random.Rng) -> Composition {
  var amounts = named(@levels.map(level => F64(level)) + [1.0])
  for edit entry in amounts {
    if entry.1 == 0.0 and rng.below(2) == 0 { entry.1 = -0.0 }
  }

  rng.shuffle(edit amounts)
  policy: ZeroPolicy = if @is_share {
    :share(0.125)
  } else if rng.below(2) == 0 {
    :amount(0.125)
  } else {
    :amount_by_part(Map.of(names, name => (name, 0.125)))
  }

  Composition.replacing_zeros(amounts, policy, sample: @name())
}

test "each different sample is listed once, however it was written down" (
  surveys: List<Survey>,
  seed: u8,
) {
  var due = List<(Text, Text, Bool)>()
  for survey in Set.of(surveys) {
    for at, level in survey.levels {
      if level == 0 { due.push((survey.name(), names[at], survey.is_share)) }
    }
  }

  var rng = random.new(seed), wholes = List.filled(1, of([1.0, 1.0, 1.0, 1.0]))
  for survey in surveys + surveys { wholes.push(survey.whole(edit rng)) }

  var running = wholes[0]
  for whole in wholes { running = running.interpolate(whole, 0.5) }

  listed = each(running, mean(wholes), mean(wholes.chunks(3).map(few => mean(few)))).replacements()
  expect listed.map(record => (record.sample, record.part, record.unit is :share)).sorted()
    == due.sorted()
}

fn serial_name(number: Int) -> Text { "s{number.zero_pad(4)}" }

fn serial_amounts(number: Int) -> List<(Str, F64)> { named([1.0, F64(number), 0.0]) }

fn serial_sample(number: Int) -> Composition {
  sample_of(serial_name(number), serial_amounts(number))
}

test "two large means list the samples that they share once, though their parts' order differs" {
  early = mean(List.filled_by(600, at => serial_sample(at + 1)))
  late = mean(List.filled_by(600, at => {
    sample_of(serial_name(at + 401), serial_amounts(at + 401).reversed())
  }))

  expect recorded_samples(early.subtract(late)) == List.filled_by(1000, at => serial_name(at + 1))
}

test "the mean of one running average has exactly its shares and its records" {
  var running = serial_sample(1)
  for number in 2..=100 { running = running.interpolate(serial_sample(number), 0.1) }
  alone = mean([copy running])
  expect alone.has_same_shares(running) and alone.shares() == running.shares()
  expect alone.replacements() == running.replacements()
  expect recorded_samples(alone) == List.filled_by(100, at => serial_name(at + 1))
}
