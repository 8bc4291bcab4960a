// Compares the whole program with a plain list of what the scripts have said.
import json { Json }
import time { Date }
import unix
import server/scenarios { HostProcess, move_clock, read_file, run_command, start_command, wait }
import ./scenes { feed, rows_of, set_clock, start_writer, with_older_store, with_store }
import ./periods

type Script = first | second
type StepName = login | signup
type LabelName = boleto | card | pix
data Subject { script: Script, step: StepName, label: LabelName }

// What a terminal, `timeout` or a service manager sends to a script, and so to its writer too.
type GroupSignal = unix.SignalKind where it is :hup | :int | :quit | :term

type Verb = count | time | begin | end

// Days are counted from Monday, December 21, 2026. A scene starts on the last day of that year.
type DayNumber = Int where 0 <= it <= 20
const first_today = 10

fn day_text(number: Int) -> Text {
  "{Date { year: 2026, month: 12, day: 21 }.plus_days(number) else panic("it's near")}"
}

// The first or the last second of a day in São Paulo.
data At { day: DayNumber, is_late: Bool }

fn at_text(at: At?) -> Text {
  At { day, is_late } = at else return ""
  if is_late { "at {day_text(day + 1)}T02:59:59Z " } else { "at {day_text(day)}T03:00:00Z " }
}

// A report's options.
data Question { from: DayNumber? = none, to: DayNumber? = none, by: periods.Unit? = none }

fn Question.options(self) -> Text {
  var text = ""
  if @from is some(day) { text.add(" --from {day_text(day)}") }
  if @to is some(day) { text.add(" --to {day_text(day)}") }
  if @by is some(unit) { text.add(" --by {unit.name}") }
  text
}

// Returns what a row starts with if it has this day's figures, or none if no row has them.
fn Question.period_of(self, day: Int?) -> Text? {
  number = day else {
    if @from is not none or @to is not none { return none }
    return if @by is none { "" } else { "(undated) " }
  }

  if (@from is some(from) and number < from) or (@to is some(to) and number > to) { return none }
  match @by {
    none => ""
    some(:day) => "{day_text(number)} "
    some(:week) => "{day_text(number - number % 7)} "
    some(:month) => "{day_text(number)[..7]} "
  }
}

type Move =
  | count(Subject, u8, At?)
  | time(Subject, is_slow: Bool, At?)
  | begin(Subject)
  | end(Subject)
  | long_name(Subject, Verb, is_step: Bool)
  | finish(Script)
  | kill(Script)
  | signal(Script, GroupSignal)
  | fold
  | next_day
  | limit(SmallLimit)

type SmallLimit = Int where 0 <= it <= 3
type Moves = List<Move> where it.size <= 24

// A line stays in the row that it went to when it arrived.
data Arrival { subject: Subject, row: Text }

fn Arrival.is_in(self, step: StepName, row: Str) -> Bool {
  @subject.step == step and (row == "(all)" or @row == row)
}

data Model {
  limit: Int = 2,
  places: List<(StepName, LabelName)> = [],
  counts: List<(Arrival, Int, Int?)> = [],
  timings: List<(Arrival, Bool, Int?)> = [],
  open: List<Arrival> = [],
  today: Int = first_today,
}

// What `with_older_store` has.
fn Model.of_older_store() -> Model {
  pix = Arrival { subject: Subject { script: :first, step: :signup, label: :pix }, row: "pix" }
  Model { places: [(:signup, :pix)], counts: [(pix, 7, none)], timings: [(pix, false, none)] }
}

fn Model.places_in(self, step: StepName) -> Int { @places.count(place => place.0 == step) }

fn Model.arrive(edit self, subject: Subject) -> Arrival {
  place = (subject.step, subject.label)
  if @places_in(subject.step) < @limit { @places.push_unique(place) }
  Arrival { subject, row: if @places.has(place) { subject.label.name } else { "(overflow)" } }
}

fn Model.allows_limit(self, limit: Int) -> Bool {
  StepName.all.all(step => @places_in(step) <= limit)
}

fn Model.rows(self, question: Question = Question {}) -> List<Text> {
  days = @counts.map(entry => entry.2) + @timings.map(entry => entry.2) + [some(@today)]
  var counts = List<Text>(), timings = List<Text>()
  for period in Set.of(days.filter_map(day => question.period_of(day))).keys().sorted() {
    for step in StepName.all {
      for row in ["(all)", "boleto", "card", "pix", "(overflow)"] {
        counted = @counts.filter(
          entry => entry.0.is_in(step, row) and question.period_of(entry.2) == period
        )
        timed = @timings.filter(
          entry => entry.0.is_in(step, row) and question.period_of(entry.2) == period
        )
        open =
          @open.count(arrival => arrival.is_in(step, row) and question.period_of(@today) == period)
        if counted.size + timed.size + open == 0 { continue }

        counts.push("{period}{step.name} {row} {counted.sum(entry => entry.1)} {open}")
        for (is_slow, range) in [(false, "up to 1s"), (true, "over 1s")] {
          times = timed.count(entry => entry.1 == is_slow)
          if times > 0 { timings.push("{period}{step.name} {row} {range} {times}") }
        }
      }
    }
  }

  join_tables(counts, timings, question)
}

fn join_tables(counts: List<Text>, timings: List<Text>, question: Question) -> List<Text> {
  heading = "{if question.by is none { "" } else { "PERIOD " }}STEP LABEL TOOK TIMES"
  if timings.is_empty() { counts } else { counts + ["", heading] + timings }
}

fn Model.follow(edit self, move: Move) {
  if move is :count(_, _, some(at)) | :time(_, _, some(at)) and at.day > @today + 1 { return }
  match move {
    :count(subject, amount, at) => @counts.push((@arrive(subject), amount, at?.day else @today))
    :time(subject, is_slow, at) => @timings.push((@arrive(subject), is_slow, at?.day else @today))
    :next_day => @today += 1
    :limit(limit) => if @allows_limit(limit) { @limit = limit }
    :begin(subject) => @open.push(@arrive(subject))
    :end(subject) => if @open.find_where(arrival => arrival.subject == subject) is some(oldest) {
      @open.remove(oldest)
    }
    :finish(script) | :kill(script) => @open.retain(arrival => arrival.subject.script != script)
    :long_name(_, _, _) | :signal(_, _) | :fold => {}
  }
}

fn Subject.line(self, verb: Str, operand: Str = "", at: At? = none) -> (Script, Text) {
  (@script, "{at_text(at)}{verb} {@step.name} {@label.name} {operand}\n")
}

// Returns the script that speaks in this move, and its line.
fn line_of(move: Move) -> (Script, Text)? {
  match move {
    :count(subject, amount, at) => subject.line("count", "{amount}", at)
    :time(subject, is_slow, at) => subject.line("time", if is_slow { "1001ms" } else { "1s" }, at)
    :begin(subject) => subject.line("begin")
    :end(subject) => subject.line("end")
    :long_name(subject, verb, is_step) => {
      long = "x".repeat(201)
      names = if is_step { "{long} {subject.label.name}" } else { "{subject.step.name} {long}" }
      (subject.script, "{verb.name} {names} {if verb is :time { "1s" } else { "" }}\n")
    }
    :finish(_) | :kill(_) | :signal(_, _) | :fold | :next_day | :limit(_) => none
  }
}

fn play(edit writers: [HostProcess], move: Move, model: Model) {
  if line_of(move) is some((script, line)) { feed(writers[Int(script)], line) }
  match move {
    :count(_, _, _) | :time(_, _, _) | :begin(_) | :end(_) | :long_name(_, _, _) => {}
    :finish(script) => writers[Int(script)].close_input()
    :kill(script) => writers[Int(script)].signal(:kill)
    :signal(script, kind) => writers[Int(script)].signal(kind)
    :fold => scenes.fold()
    :next_day => move_clock(24h)
    :limit(limit) => {
      expect run_command("limit s {limit}").exit_code
        == if model.allows_limit(limit) { 0 } else { 3 }
    }
  }

  if move is :finish(script) | :kill(script) { writers[Int(script)] = start_writer("") }
}

data JsonReport is Json { steps: List<JsonStep> }
data JsonSplitReport is Json { periods: List<JsonPeriod> }
data JsonPeriod is Json { period: Text, steps: List<JsonStep> }

data JsonStep is Json {
  step: Text,
  count: Int,
  under_way: Int,
  timings: List<JsonTiming>,
  labels: List<JsonLabel>,
}

data JsonLabel is Json { label: Text, count: Int, under_way: Int, timings: List<JsonTiming> }
data JsonTiming is Json { above_us: Int?, up_to_us: Int?, times: Int }

// Returns the rows that the tables should have, if their one bound is 1s.
fn rows_of_json(text: Str, question: Question) -> List<Text> {
  steps = if question.by is none {
    json.decode<JsonReport>(text).steps
  } else {
    json.decode<JsonSplitReport>(text).periods.flat_map(period => {
      expect not period.steps.is_empty()
      period.steps.map(step => JsonStep { ..step, step: "{period.period} {step.step}" })
    })
  }

  var counts = List<Text>(), timings = List<Text>()
  for step in steps {
    all = JsonLabel {
      label: "(all)",
      count: step.count,
      under_way: step.under_way,
      timings: step.timings,
    }

    for row in [all] + step.labels {
      counts.push("{step.step} {row.label} {row.count} {row.under_way}")
      for timing in row.timings {
        range = match (timing.above_us, timing.up_to_us) {
          (none, some(1_000_000)) => "up to 1s"
          (some(1_000_000), none) => "over 1s"
          else => panic("the store has no such range")
        }

        timings.push("{step.step} {row.label} {range} {timing.times}")
      }
    }
  }

  join_tables(counts, timings, question)
}

fn Model.check_report(self, question: Question) {
  command = "report s{question.options()}"
  if question.from is some(from) and question.to is some(to) and from > to {
    expect run_command(command).exit_code == 2
    return
  }

  rows = scenes.report(question.options())
  expect rows == @rows(question)
  expect rows_of_json(run_command("{command} --json").stdout, question) == rows
}

fn set_clock_to_first_day() { set_clock("{day_text(first_today)}T22:00:00-03:00") }

fn check_moves(take model: Model, moves: Moves, question: Question) {
  set_clock_to_first_day()
  var writers = [start_writer(""), start_writer("")]
  for move in moves {
    play(edit writers, move, model)
    model.follow(move)
    model.check_report(Question {})
    model.check_report(question)
  }

  for unit in periods.Unit.all { model.check_report(Question { by: unit }) }
}

test "every report agrees with a plain list of events" (
  moves: Moves,
  question: Question,
  is_older: Bool,
) with scenarios {
  if is_older {
    with_older_store(() => check_moves(Model.of_older_store(), moves, question))
  } else {
    with_store("--max-labels 2 --bound 1s", () => check_moves(Model {}, moves, question))
  }
}

// Few of those scenes fill a step and then raise its limit, so these have just one step, and start
// with every label in overflow.
type Turn =
  | count(Script, LabelName)
  | begin(Script, LabelName)
  | end(Script, LabelName)
  | limit(SmallLimit)

type Turns = List<Turn> where it.size <= 16

fn Turn.as_move(self) -> Move {
  match self {
    :count(script, label) => :count(Subject { script, step: :signup, label }, 1, none)
    :begin(script, label) => :begin(Subject { script, step: :signup, label })
    :end(script, label) => :end(Subject { script, step: :signup, label })
    :limit(limit) => :limit(limit)
  }
}

test "reports agree with a plain list of events while the limit of a busy step changes" (
  turns: Turns,
) with scenarios {
  var opening: List<Turn> = [:limit(0)]
  for label in LabelName.all { opening.push(:begin(:first, label)) }
  opening.push(:limit(1))
  moves = (opening + turns).map(turn => turn.as_move())
  with_store("--max-labels 2 --bound 1s", () => check_moves(Model {}, moves, Question {}))
}

test "a line adds little to its writer's file, whatever came before it" (moves: Moves)
    with scenarios {
  with_store(() => {
    writer = start_writer("")
    path = "s/writers/{scenes.writers_files()[0]}"
    for (_, line) in moves.filter_map(line_of) {
      before = read_file(path)?.size else panic("it was listed")
      feed(writer, line)
      expect read_file(path) is some(text)
        and text.size - before <= 200 + `,"day":"2027-01-07"`.size
    }
  })
}

type PieceSize = Int where 1 <= it <= 100

// Returns a store's plain and daily reports and a writer's complaints, after it has read the input
// in pieces of these sizes, and then the rest in one.
fn outcome_of(store: Str, input: Str, sizes: [PieceSize]) -> (Text, Text, Text) {
  set_clock_to_first_day()
  expect run_command("init {store} --max-labels 2 --bound 1s").exit_code == 0
  writer = start_command("record {store}")
  var at = 0
  for size in sizes {
    end = min(at + size, input.size)
    feed(writer, input[at..end])
    at = end
  }

  feed(writer, input[at..])
  (
    run_command("report {store}").stdout,
    run_command("report {store} --by day").stdout,
    writer.stderr(),
  )
}

test "a report agrees with a plain list of events however the pipe cuts the input" (
  moves: Moves,
  sizes: List<PieceSize>,
) with scenarios {
  var model = Model {}, input = ""
  for move in moves {
    if line_of(move) is some((:first, line)) {
      input.add(line)
      model.follow(move)
    }
  }

  with_store(() => {
    whole = outcome_of("whole", input, [])
    expect rows_of(whole.0) == model.rows()
    expect rows_of(whole.1) == model.rows(Question { by: :day })
    expect outcome_of("cut", input, sizes) == whole
  })
}
