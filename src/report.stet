// The report command: it prints a store's figures for the days that were asked for.
import cli
import io
import ./calendar
import ./layout
import ./periods { Day, Span, Unit, View }
import ./snapshot
import ./store
import ./writer_files

pub data Options {
  json: Bool,  // print JSON instead of tables
  from: Day?,  // leave out the days before DAY, which is YYYY-MM-DD, today or yesterday
  to: Day?,    // leave out the days after DAY
  by: Unit?,   // split the report into periods
}

pub Options is cli.Cli { from as "--from DAY", to as "--to DAY", by as "--by" }

// Warns of the files that have damaged lines, and returns their paths.
pub fn run(path: Path, options: Options) -> List<Text> {
  // A report arranges the sums that it has just read.
  claim before layout.arrange(_, tally, under_way) {
    last snapshot.read returned seen
      and identical(tally, seen.tally)
      and identical(under_way, seen.under_way)
  }

  view = view_of(path, options)
  seen = snapshot.read(path)
  shown = layout.arrange(view, seen.tally, seen.under_way)
  text = if options.json { shown.to_json() } else { shown.to_text() }
  io.with_stdout(add => add(text))
  writer_files.warn_of_damage(seen.damaged)
  seen.damaged
}

fn view_of(path: Path, options: Options) -> View {
  // Like the rest of a report, this changes nothing in the store.
  claim never uses files except [files.read]

  if options.from is none and options.to is none and options.by is none { return :plain }

  (_, store_zone) = store.open_to_read(path).load_ranges_and_zone()
  today = calendar.Calendar(store_zone, Clock.now()).today
  span = Span { from: options.from?.date_as_of(today), to: options.to?.date_as_of(today), today }
  if span.from is some(from) and span.to is some(to) and from > to {
    fail cli.invalid("counters", "--from is after --to")
  }

  if options.by is some(unit) { :split(span, unit) } else { :whole(span) }
}
