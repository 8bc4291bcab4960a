// Arranges a tally by step and label, and prints it.
import json
import unicode
import ./ranges { Range }
import ./tally { Amount, Key, Label, Tally }

pub data Figures { count: Amount = 0, under_way: Amount = 0, timings: Map<Range, Amount> = Map() }

pub data Step { name: Text, all: Figures = Figures {}, labels: Map<Label, Figures> = Map() }

fn Figures.add(edit self, key: Key, tally: Tally, under_way: Tally) {
  @under_way += under_way.get(key)
  match key.measure {
    :count => @count += tally.get(key)
    :took(range) => @timings.get_or_insert(range, 0) += tally.get(key)
  }
}

// Returns the ranges that have any durations in them, quickest first.
fn Figures.ranges(self) -> List<Range> {
  @timings.keys().sorted_by(range => range.above else Int.min_value())
}

// Returns the steps, and each step's labels, in order of name. An overflow group comes last.
pub fn by_step(tally: Tally, under_way: Tally) -> List<Step> {
  var steps = Map<Text, Step>()
  keys = Set.of(tally.amounts.keys() + under_way.amounts.keys()).into_list()
  for key in keys.sorted_by(position) {
    edit step = steps.get_or_insert(key.step, Step { name: key.step })
    step.all.add(key, tally, under_way)
    step.labels.get_or_insert(key.label, Figures {}).add(key, tally, under_way)
  }

  steps.values()
}

fn position(key: Key) -> (Text, Bool, Text) {
  (key.step, key.label is :overflow, label_text(key.label))
}

fn label_text(label: Label) -> Text {
  match label {
    :named(name) => name
    :overflow => "(overflow)"
  }
}

// Returns a step's rows, each with the text for its label column.
fn Step.rows(self) -> List<(Text, Figures)> {
  var rows: List<(Text, Figures)> = [("(all)", @all)]
  for label, figures in @labels { rows.push((label_text(label), figures)) }
  rows
}

pub fn to_text(steps: [Step]) -> Text {
  var counts: List<List<Text>> = [["STEP", "LABEL", "COUNT", "UNDER WAY"]]
  var timings: List<List<Text>> = [["STEP", "LABEL", "TOOK", "TIMES"]]
  for step in steps {
    for (label, figures) in step.rows() {
      counts.push([step.name, label, "{figures.count}", "{figures.under_way}"])
      for range in figures.ranges() {
        timings.push([step.name, label, range.describe(), "{figures.timings[range]}"])
      }
    }
  }

  text = unicode.format_table(counts, [:left, :left, :right, :right])
  if timings.size == 1 { return text }
  "{text}\n{unicode.format_table(timings, [:left, :left, :left, :right])}"
}

// Amounts are written with `raw`, since the library would put an i128 in quotes.
pub fn to_json(steps: [Step]) -> Text {
  "{json.object().raw_list("steps", steps.map(step_json)).finish()}\n"
}

fn step_json(step: Step) -> Text {
  labels = step.labels.map((label, figures) => {
    figures.put_in(json.object().text("label", label_text(label))).finish()
  })

  step.all.put_in(json.object().text("step", step.name)).raw_list("labels", labels).finish()
}

fn Figures.put_in(self, take object: json.Writer) -> json.Writer {
  timings = @ranges().map(range => {
    ends = json.object().int("above_us", range.above).int("up_to_us", range.up_to)
    ends.raw("times", "{@timings[range]}").finish()
  })

  object.raw("count", "{@count}").raw("under_way", "{@under_way}").raw_list("timings", timings)
}
