// Arranges a report's sums by period, step and label, and prints them.
import json
import unicode
import ./periods { Period, Sums, View }
import ./ranges { Range }
import ./tally { Amount, Key, Label, Measure, Tally }

pub data Figures { count: Amount = 0, under_way: Amount = 0, timings: Map<Range, Amount> = Map() }

// For the claims: one of the numbers that a report shows for a label.
spec type Column = amount(Measure) | under_way

spec fn Figures.get(self, column: Column) -> Int {
  match column {
    :amount(:count) => @count
    :amount(:took(range)) => @timings.get(range) else 0
    :under_way => @under_way
  }
}

// The part of a column that comes from one key of the sums.
spec fn share(column: Column, key: Key, tally: Tally, under_way: Tally) -> Int {
  match column {
    :amount(measure) => if key.measure == measure { tally.get(key) } else { 0 }
    :under_way => if key.measure is :count { under_way.get(key) } else { 0 }
  }
}

fn Figures.add(edit self, key: Key, tally: Tally, under_way: Tally) {
  claim every column: Column {
    @get(column) == (old self).get(column) + share(column, key, tally, under_way)
  }

  match key.measure {
    :count => {
      @count += tally.get(key)
      @under_way += under_way.get(key)
    }
    :took(range) => @timings.get_or_insert(range, 0) += tally.get(key)
  }
}

// Returns the ranges that have any durations in them, quickest first.
fn Figures.ranges(self) -> List<Range> {
  claim is_permutation(result, @timings.keys())

  @timings.keys().sorted_by(range => range.above else Int.min_value())
}

pub type Step { all: Figures = Figures {}, labels: Map<Label, Figures> = Map() }
  claim every column: Column {
    @all.get(column) == @labels.values().sum(figures => figures.get(column))
  }

spec fn Step.get(self, label: Label, column: Column) -> Int {
  if @labels.get(label) is some(figures) { figures.get(column) } else { 0 }
}

fn Step.add(edit self, key: Key, tally: Tally, under_way: Tally) {
  claim every label: Label, column: Column {
    @get(label, column)
      == (old self).get(label, column)
        + if label == key.label { share(column, key, tally, under_way) } else { 0 }
  }

  @all.add(key, tally, under_way)
  @labels.get_or_insert(key.label, Figures {}).add(key, tally, under_way)
}

// What a report has in one column of the row for the key's step and label, or 0 if it has no such
// row.
spec fn shown(steps: Map<Text, Step>, key: Key, column: Column) -> Int {
  if steps.get(key.step) is some(step) { step.get(key.label, column) } else { 0 }
}

spec fn shows_exactly(steps: Map<Text, Step>, sums: Sums) -> Bool {
  every key: Key {
    if key.day is none {
      shown(steps, key, :amount(key.measure)) == sums.tally.get(key)
        and if key.measure is :count { shown(steps, key, :under_way) == sums.under_way.get(key) }
    }
  }
}

// Returns the steps, and each step's labels, in order of name. An overflow group comes last.
fn by_step(sums: Sums) -> Map<Text, Step> {
  claim shows_exactly(result, sums)

  Sums { tally, under_way } = sums
  var steps = Map<Text, Step>()
  keys = keys_in_order(tally, under_way)
  for done, key in keys {
    invariant every other: Key {
      if other.day is none {
        shown(steps, other, :amount(other.measure))
          == if keys[..done].has(other) { tally.get(other) } else { 0 }
      }
    }

    invariant every other: Key {
      if other.day is none and other.measure is :count {
        shown(steps, other, :under_way)
          == if keys[..done].has(other) { under_way.get(other) } else { 0 }
      }
    }

    prove not keys[..done].has(key)
    steps.get_or_insert(key.step, Step {}).add(key, tally, under_way)
  }

  steps
}

fn keys_in_order(tally: Tally, under_way: Tally) -> List<Key> {
  claim result.all_distinct(key => key)
  claim every key: Key {
    result.has(key) == (tally.amounts.has(key) or under_way.amounts.has(key))
  }

  keys = Set.of(tally.amounts.keys() + under_way.amounts.keys()).into_list()
  keys.sorted_by(position)
}

fn position(key: Key) -> (Text, Bool, Text) {
  (key.step, key.label is :overflow, label_text(key.label))
}

fn label_text(label: Label) -> Text {
  match label {
    :named(name) => name
    :overflow => "(overflow)"
  }
}

// Returns a step's rows, each with the text for its label column.
fn Step.rows(self) -> List<(Text, Figures)> {
  claim result.size == 1 + @labels.size and result[0].0 == "(all)"
  claim every at, entry in @labels.entry_list() {
    result[1 + at].0 == label_text(entry.key) and identical(result[1 + at].1, entry.value)
  }

  // The first row is the sum of the others.
  claim every column: Column {
    result[0].1.get(column) == result[1..].sum(row => row.1.get(column))
  }

  var rows: List<(Text, Figures)> = [("(all)", @all)]
  for label, figures in @labels { rows.push((label_text(label), figures)) }
  rows
}

pub data Section { period: Period, steps: Map<Text, Step> }

spec fn shows_each(sections: [Section], periods: Map<Period, Sums>) -> Bool {
  is_permutation(sections.map(section => section.period), periods.keys())
    and every section in sections {
      periods.get(section.period) is some(sums) and shows_exactly(section.steps, sums)
    }
}

// Returns the periods oldest first, after the undated one.
fn by_period(periods: Map<Period, Sums>) -> List<Section> {
  claim shows_each(result, periods)

  in_order = periods.keys().sorted_by(period => match period {
    :undated => Int.min_value()
    :dated(_, start) => start.day_number()
  })

  in_order.map(period => Section { period, steps: by_step(periods[period]) })
}

pub type Report = whole(steps: Map<Text, Step>) | split(List<Section>)

pub fn arrange(view: View, tally: Tally, under_way: Tally) -> Report {
  // The rows have just the sums that the view asks for.
  claim match view {
    :plain => result is :whole(steps) and shows_exactly(steps, Sums.of_all_days(tally, under_way))
    :whole(span) => result is :whole(steps) and shows_exactly(steps, span.sum(tally, under_way))
    :split(span, unit) =>
      result is :split(sections) and shows_each(sections, span.split(unit, tally, under_way))
  }

  match view {
    :plain => :whole(by_step(Sums.of_all_days(tally, under_way)))
    :whole(span) => :whole(by_step(span.sum(tally, under_way)))
    :split(span, unit) => :split(by_period(span.split(unit, tally, under_way)))
  }
}

pub fn Report.to_text(self) -> Text {
  match self {
    :whole(steps) => {
      var tables = Tables([])
      tables.add_rows([], steps)
      tables.to_text()
    }
    :split(sections) => {
      var tables = Tables(["PERIOD"])
      for section in sections { tables.add_rows([section.period.title()], section.steps) }
      tables.to_text()
    }
  }
}

// A report's two tables, with their headings. `lead` names the columns that come before the step's.
type Tables { lead: List<Text>, counts: List<List<Text>>, timings: List<List<Text>> }

fn Tables.new(lead: List<Text>) -> Tables {
  Tables {
    lead,
    counts: [lead + ["STEP", "LABEL", "COUNT", "UNDER WAY"]],
    timings: [lead + ["STEP", "LABEL", "TOOK", "TIMES"]],
  }
}

fn Tables.add_rows(edit self, lead: List<Text>, steps: Map<Text, Step>) {
  for name, step in steps {
    for (label, figures) in step.rows() {
      @counts.push(lead + [name, label, "{figures.count}", "{figures.under_way}"])
      for range in figures.ranges() {
        @timings.push(lead + [name, label, range.describe(), "{figures.timings[range]}"])
      }
    }
  }
}

fn Tables.to_text(self) -> Text {
  left = @lead.map(_ => unicode.Align.left)
  text = unicode.format_table(@counts, left + [:left, :left, :right, :right])
  if @timings.size == 1 { return text }
  "{text}\n{unicode.format_table(@timings, left + [:left, :left, :left, :right])}"
}

// Amounts are written with `raw`, since the library would put an i128 in quotes.
pub fn Report.to_json(self) -> Text {
  object = match self {
    :whole(steps) => json.object().raw_list("steps", steps.map(step_json))
    :split(sections) => json.object().raw_list("periods", sections.map(section_json))
  }

  "{object.finish()}\n"
}

fn section_json(section: Section) -> Text {
  object = json.object().text("period", section.period.title())
  object.raw_list("steps", section.steps.map(step_json)).finish()
}

fn step_json(name: Text, step: Step) -> Text {
  labels = step.labels.map((label, figures) => {
    figures.put_in(json.object().text("label", label_text(label))).finish()
  })

  step.all.put_in(json.object().text("step", name)).raw_list("labels", labels).finish()
}

fn Figures.put_in(self, take object: json.Writer) -> json.Writer {
  timings = @ranges().map(range => {
    ends = json.object().int("above_us", range.above).int("up_to_us", range.up_to)
    ends.raw("times", "{@timings[range]}").finish()
  })

  object.raw("count", "{@count}").raw("under_way", "{@under_way}").raw_list("timings", timings)
}
