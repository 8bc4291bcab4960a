// Arranges a tally by step and label, and prints it.
import unicode
import ./tally { Amount, Key, Label, Tally }

pub data Figures { count: Amount = 0 }

pub data Step { name: Text, all: Figures = Figures {}, labels: Map<Label, Figures> = Map() }

fn Figures.add(edit self, amount: Amount) { @count += amount }

// Returns the steps, and each step's labels, in order of name. An overflow group comes last.
pub fn by_step(tally: Tally) -> List<Step> {
  var steps = Map<Text, Step>()
  for key in tally.amounts.keys().sorted_by(position) {
    edit step = steps.get_or_insert(key.step, Step { name: key.step })
    step.all.add(tally.get(key))
    step.labels.get_or_insert(key.label, Figures {}).add(tally.get(key))
  }

  steps.values()
}

fn position(key: Key) -> (Text, Bool, Text) {
  (key.step, key.label is :overflow, label_text(key.label))
}

fn label_text(label: Label) -> Text {
  match label {
    :named(name) => name
    :overflow => "(overflow)"
  }
}

// Returns a step's rows, each with the text for its label column.
fn Step.rows(self) -> List<(Text, Figures)> {
  var rows: List<(Text, Figures)> = [("(all)", @all)]
  for label, figures in @labels { rows.push((label_text(label), figures)) }
  rows
}

pub fn to_text(steps: [Step]) -> Text {
  var counts: List<List<Text>> = [["STEP", "LABEL", "COUNT"]]
  for step in steps {
    for (label, figures) in step.rows() { counts.push([step.name, label, "{figures.count}"]) }
  }

  unicode.format_table(counts, [:left, :left, :right])
}
