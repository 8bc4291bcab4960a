// The record command: it reads a script's lines from standard input, and writes them to its file.
import io
import system
import ./calendar { Calendar }
import ./events
import ./operations { Operations }
import ./permissions { Permissions }
import ./places { KnownLabels }
import ./recorder { RawBatch, Recorder }
import ./store { Store }
import ./writer_files { Batch, Writer }

type Session {
  store: Store,
  known: KnownLabels,
  writer: Writer,
  recorder: Recorder,
  operations: Operations = Operations(),
  line_number: Int = 0,
  has_refused: Bool = false,
}

// Records until the input ends. Returns false if it refused any line.
pub fn run(path: Path) -> Bool {
  claim before Writer.start(_, permissions) {
    last Permissions.of_store returned of_store and permissions == of_store
  }

  // The total grows with every day, and a writer mustn't slow down as it does.
  claim never uses Store.load_total

  opened = store.open_to_edit(path)
  known = KnownLabels.load(opened)
  (ranges, store_zone) = opened.load_ranges_and_zone()
  writer = Writer.start(opened.writers, Permissions.of_store(opened))
  var session = Session { store: opened, known, writer, recorder: Recorder(ranges) }
  var unfinished = List<u8>()
  while io.read_stdin_chunk() is some(chunk) {
    (lines, rest) = chunk.cut_last('\n')
    unfinished.extend(lines)
    if rest is some(next_line) {
      session.record(unfinished, Calendar(store_zone, Clock.now()))
      unfinished = copy next_line
    }
  }

  // A script that was killed while writing "count a b 125" may have left "count a b 12".
  if not unfinished.trim().is_empty() {
    session.line_number += 1
    session.refuse(:unfinished)
  }

  session.writer.sync()
  not session.has_refused
}

// The lines that arrive together are written together, before more are waited for.
fn Session.record(edit self, lines: [u8], calendar: Calendar) {
  // Each line is applied once, in order, and then all that they added is written.
  claim before Session.apply(_, line, passed) {
    lines.parts('\n').get(Session.apply.calls.size) is some(next)
      and line == next
      and identical(passed, calendar)
  }

  claim before Recorder.take_batch(_) { Session.apply.calls.size == lines.parts('\n').size }
  claim before Session.write(_, batch) {
    last Recorder.take_batch returned taken and identical(batch, taken)
  }

  claim if succeeds {
    Recorder.take_batch.calls.size == 1
      and Session.write.calls.size == 1
      and Session.write returned _
  }

  // A wrong line shows in the exit code.
  claim if old @has_refused or Session.apply failed _ { @has_refused }
  claim if @has_refused { old @has_refused or Session.apply failed _ }

  for line in lines.split('\n') {
    @line_number += 1
    @apply(line, calendar) catch problem { @refuse(problem) }
  }

  @write(@recorder.take_batch())
}

fn Session.apply(edit self, line: [u8], calendar: Calendar) {
  claim if succeeds {
    last events.parse(parsed, passed) returned found
      and parsed == line
      and identical(passed, calendar)
      and match found {
        some(event) => @recorder.pending == old @recorder.pending + [event]
          and @recorder.history == old @recorder.history + [event]
        none => identical(@recorder, old @recorder)
      }
  }

  // A line is refused only if the parser or the recorder finds it wrong, and then changes nothing.
  claim fails == (events.parse failed _ or Recorder.apply failed _)
  claim if fails { identical(@recorder, old @recorder) }

  if events.parse(line, calendar) is some(event) { @recorder.apply(event) }
}

fn Session.write(edit self, batch: RawBatch) {
  claim Writer.append.calls.size <= 1
  claim if succeeds {
    last Writer.append(_, written) returned _
      and @known.labels.is_grouping(batch.added, written.added)
      and @known.labels.is_grouping(batch.begun, written.begun)
      and last Operations.end(_, ends, _) returned grouped
      and identical(ends, batch.ended)
      and identical(written.ended, grouped)
  }

  // The ends are matched with all the begins that have been written, including this batch's.
  claim before Operations.end(_, _, recorder) {
    identical(recorder, old @recorder) and Operations.begin.calls.size == 1
  }

  claim before Writer.append(_, written) {
    last Operations.begin(_, begun) returned _ and identical(begun, written.begun)
  }

  // The labels are those that were found for the arrivals, in order, before anything was written.
  claim before KnownLabels.find_places(known, _, keys) {
    identical(known, old @known)
      and keys == batch.arrivals
      and KnownLabels.find_places never called
      and Writer.append never called
  }

  claim if succeeds {
    any KnownLabels.find_places(known, _, _) returned _ { identical(@known, known) }
  }

  @store.check_writers()
  @known.find_places(@store, batch.arrivals)
  begun = @known.labels.regroup(batch.begun)
  @operations.begin(begun)
  ended = @operations.end(batch.ended, @recorder)
  @writer.append(Batch { added: @known.labels.regroup(batch.added), begun, ended })
  @writer.check_is_in(@store.writers)
}

fn Session.refuse(edit self, problem: events.Problem) {
  Log.line("counters: line {@line_number}: {system.unquoted_line(problem.message)}")
  @has_refused = true
}
