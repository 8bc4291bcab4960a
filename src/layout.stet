// Arranges a report's sums by period, step and label, and prints them.
import json
import time { Date }
import unicode
import ./periods { Sums, Unit }
import ./ranges { Range }
import ./tally { Amount, Key, Label, Measure, Tally }

pub data Figures { count: Amount = 0, under_way: Amount = 0, timings: Map<Range, Amount> = Map() }

// For the claims: one of the numbers that a report shows for a label.
spec type Column = amount(Measure) | under_way

spec fn Figures.get(self, column: Column) -> Int {
  match column {
    :amount(:count) => @count
    :amount(:took(range)) => @timings.get(range) else 0
    :under_way => @under_way
  }
}

// The part of a column that comes from one key of the sums.
spec fn share(column: Column, key: Key, tally: Tally, under_way: Tally) -> Int {
  match column {
    :amount(measure) => if key.measure == measure { tally.get(key) } else { 0 }
    :under_way => if key.measure is :count { under_way.get(key) } else { 0 }
  }
}

fn Figures.add(edit self, key: Key, tally: Tally, under_way: Tally) {
  claim every column: Column {
    @get(column) == (old self).get(column) + share(column, key, tally, under_way)
  }

  match key.measure {
    :count => {
      @count += tally.get(key)
      @under_way += under_way.get(key)
    }
    :took(range) => @timings.get_or_insert(range, 0) += tally.get(key)
  }
}

// Returns the ranges that have any durations in them, quickest first.
fn Figures.ranges(self) -> List<Range> {
  claim is_permutation(result, @timings.keys())

  @timings.keys().sorted_by(range => range.above else Int.min_value())
}

pub type Step { all: Figures = Figures {}, labels: Map<Label, Figures> = Map() }
  claim every column: Column {
    @all.get(column) == @labels.values().sum(figures => figures.get(column))
  }

spec fn Step.get(self, label: Label, column: Column) -> Int {
  if @labels.get(label) is some(figures) { figures.get(column) } else { 0 }
}

fn Step.add(edit self, key: Key, tally: Tally, under_way: Tally) {
  claim every label: Label, column: Column {
    @get(label, column)
      == (old self).get(label, column)
        + if label == key.label { share(column, key, tally, under_way) } else { 0 }
  }

  @all.add(key, tally, under_way)
  @labels.get_or_insert(key.label, Figures {}).add(key, tally, under_way)
}

// What a report has in one column of the row for the key's step and label, or 0 if it has no such
// row.
spec fn shown(steps: Map<Text, Step>, key: Key, column: Column) -> Int {
  if steps.get(key.step) is some(step) { step.get(key.label, column) } else { 0 }
}

spec fn shows_exactly(steps: Map<Text, Step>, sums: Sums) -> Bool {
  every key: Key {
    if key.day is none {
      shown(steps, key, :amount(key.measure)) == sums.tally.get(key)
        and if key.measure is :count { shown(steps, key, :under_way) == sums.under_way.get(key) }
    }
  }
}

// Returns the steps, and each step's labels, in order of name. An overflow group comes last.
fn by_step(sums: Sums) -> Map<Text, Step> {
  claim shows_exactly(result, sums)

  Sums { tally, under_way } = sums
  var steps = Map<Text, Step>()
  keys = keys_in_order(tally, under_way)
  for done, key in keys {
    invariant every other: Key {
      if other.day is none {
        shown(steps, other, :amount(other.measure))
          == if keys[..done].has(other) { tally.get(other) } else { 0 }
      }
    }

    invariant every other: Key {
      if other.day is none and other.measure is :count {
        shown(steps, other, :under_way)
          == if keys[..done].has(other) { under_way.get(other) } else { 0 }
      }
    }

    prove not keys[..done].has(key)
    steps.get_or_insert(key.step, Step {}).add(key, tally, under_way)
  }

  steps
}

fn keys_in_order(tally: Tally, under_way: Tally) -> List<Key> {
  claim result.all_distinct(key => key)
  claim every key: Key {
    result.has(key) == (tally.amounts.has(key) or under_way.amounts.has(key))
  }

  keys = Set.of(tally.amounts.keys() + under_way.amounts.keys()).into_list()
  keys.sorted_by(position)
}

fn position(key: Key) -> (Text, Bool, Text) {
  (key.step, key.label is :overflow, label_text(key.label))
}

fn label_text(label: Label) -> Text {
  match label {
    :named(name) => name
    :overflow => "(overflow)"
  }
}

// Returns a step's rows, each with the text for its label column.
fn Step.rows(self) -> List<(Text, Figures)> {
  claim result.size == 1 + @labels.size and result[0].0 == "(all)"
  claim every at, entry in @labels.entry_list() {
    result[1 + at].0 == label_text(entry.key) and identical(result[1 + at].1, entry.value)
  }

  // The first row is the sum of the others.
  claim every column: Column {
    result[0].1.get(column) == result[1..].sum(row => row.1.get(column))
  }

  var rows: List<(Text, Figures)> = [("(all)", @all)]
  for label, figures in @labels { rows.push((label_text(label), figures)) }
  rows
}

// A report that isn't split has one period with no start, unless it has no rows.
pub data Period { start: Date?, steps: Map<Text, Step> }

// Returns the periods oldest first, after the undated one.
pub fn by_period(periods: Map<Date?, Sums>) -> List<Period> {
  claim is_permutation(result.map(period => period.start), periods.keys())
  claim every period in result {
    periods.get(period.start) is some(sums) and shows_exactly(period.steps, sums)
  }

  starts = periods.keys().sorted_by(start => start?.day_number() else Int.min_value())
  starts.map(start => Period { start, steps: by_step(periods[start]) })
}

pub fn to_text(periods: [Period], by: Unit?) -> Text {
  heading: List<Text> = if by is none { [] } else { ["PERIOD"] }
  var counts: List<List<Text>> = [heading + ["STEP", "LABEL", "COUNT", "UNDER WAY"]]
  var timings: List<List<Text>> = [heading + ["STEP", "LABEL", "TOOK", "TIMES"]]
  for period in periods {
    lead: List<Text> = if by is some(unit) { [unit.name_of(period.start)] } else { [] }
    for name, step in period.steps {
      for (label, figures) in step.rows() {
        counts.push(lead + [name, label, "{figures.count}", "{figures.under_way}"])
        for range in figures.ranges() {
          timings.push(lead + [name, label, range.describe(), "{figures.timings[range]}"])
        }
      }
    }
  }

  left = heading.map(_ => unicode.Align.left)
  text = unicode.format_table(counts, left + [:left, :left, :right, :right])
  if timings.size == 1 { return text }
  "{text}\n{unicode.format_table(timings, left + [:left, :left, :left, :right])}"
}

// Amounts are written with `raw`, since the library would put an i128 in quotes.
pub fn to_json(periods: [Period], by: Unit?) -> Text {
  object = if by is some(unit) {
    json.object().raw_list("periods", periods.map(period => period_json(period, unit)))
  } else {
    json.object().raw_list("steps", periods.flat_map(period => period.steps.map(step_json)))
  }

  "{object.finish()}\n"
}

fn period_json(period: Period, unit: Unit) -> Text {
  object = json.object().text("period", unit.name_of(period.start))
  object.raw_list("steps", period.steps.map(step_json)).finish()
}

fn step_json(name: Text, step: Step) -> Text {
  labels = step.labels.map((label, figures) => {
    figures.put_in(json.object().text("label", label_text(label))).finish()
  })

  step.all.put_in(json.object().text("step", name)).raw_list("labels", labels).finish()
}

fn Figures.put_in(self, take object: json.Writer) -> json.Writer {
  timings = @ranges().map(range => {
    ends = json.object().int("above_us", range.above).int("up_to_us", range.up_to)
    ends.raw("times", "{@timings[range]}").finish()
  })

  object.raw("count", "{@count}").raw("under_way", "{@under_way}").raw_list("timings", timings)
}
