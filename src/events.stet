// Parses the lines that a script feeds to its writer.
import time { Date }
import ./calendar { Calendar }
import ./ranges { Elapsed }

// A report pads every row to its longest name, and nothing takes a name out of a store. Only new
// lines are held to this, since an older store may have longer names.
const max_name_bytes = 200

pub type Increment = Int where it >= 0

pub type Action = count(Increment) | time(Elapsed) | begin | end

pub data Event { step: Text, label: Text, action: Action, day: Date }

pub table Problem | message: Str {
  not_utf8        | "the line isn't UTF-8"
  unknown_form    | "expected count|time|begin|end STEP LABEL [N|DURATION]"
  bad_name        | "a step or a label can't start with ( or hold a space or a control character"
  long_name       | "a step or a label can't have more than 200 bytes"
  bad_count       | "N has to be a whole number from 0 to 9223372036854775807"
  bad_duration    | "DURATION needs a unit, as in 250ms or 1.5s, and can't be negative"
  bad_time        | "`at` needs a real RFC 3339 time with Z or an offset, as in 2027-01-05T02:30:00Z"
  bad_day         | "the time has to be on a day from 2000-01-01 to tomorrow"
  dated_operation | "`at` can't go with begin or end"
  not_begun       | "this writer has no such operation under way"
  unfinished      | "the last line has no newline, so it may have been cut short"
}

// The forms of a line that README.md gives.
spec fn spells(words: [List<u8>], event: Event, calendar: Calendar) -> Bool {
  if words.size >= 2 and words[0] == "at".bytes {
    calendar.day_of(words[1]) == event.day
      and calendar.allows(event.day)
      and event.action is :count(_) | :time(_)
      and spells_action(words[2..], event)
  } else {
    event.day == calendar.today and spells_action(words, event)
  }
}

spec fn spells_action(words: [List<u8>], event: Event) -> Bool {
  [verb, step, label, ..] = words else return false
  step == event.step.bytes and label == event.label.bytes and match event.action {
    :count(increment) => verb == "count".bytes
      and if words.size == 3 {
        increment == 1
      } else {
        words.size == 4 and words[3].parse_digits(10) == increment
      }
    :time(elapsed) => verb == "time".bytes
      and words.size == 4
      and words[3].utf8() is some(duration)
      and time.parse_duration(duration) == elapsed
    :begin => verb == "begin".bytes and words.size == 3
    :end => verb == "end".bytes and words.size == 3
  }
}

// Returns none for a blank line.
pub fn parse(line: [u8], calendar: Calendar) -> Event? {
  // An event says what the line's words do, and only a line with no words is passed over.
  claim if succeeds {
    line.utf8() is some(text) and match result {
      some(event) => spells(text.word_list(), event, calendar)
      none => text.word_list().size == 0
    }
  }

  // A line in one of those forms is refused only for its names.
  claim every event: Event {
    if line.utf8() is some(text) and spells(text.word_list(), event, calendar) {
      succeeds == every name in [event.step, event.label] { is_name(name) and name.size <= 200 }
    }
  }

  text = line.utf8() else fail Problem.not_utf8
  words = text.words().list()
  if words.is_empty() { return none }

  is_dated = words.size >= 2 and words[0] == "at"
  day = if is_dated { parse_day(words[1], calendar) } else { calendar.today }
  rest = words[if is_dated { 2 } else { 0 }..]
  [verb, step, label, ..] = rest else fail Problem.unknown_form
  action = parse_action(verb, rest[3..])
  if is_dated and action is :begin | :end { fail Problem.dated_operation }
  if max(step.size, label.size) > max_name_bytes { fail Problem.long_name }
  if not is_name(step) or not is_name(label) { fail Problem.bad_name }
  Event { step, label, action, day }
}

fn parse_day(word: Str, calendar: Calendar) -> Date {
  day = calendar.day_of(word) else fail Problem.bad_time
  if not calendar.allows(day) { fail Problem.bad_day }
  day
}

fn parse_action(verb: Str, operands: [Str]) -> Action {
  match (verb, operands) {
    ("count", []) => :count(1)
    ("count", [number]) => :count(parse_increment(number) else fail Problem.bad_count)
    ("time", [duration]) => :time(parse_elapsed(duration) else fail Problem.bad_duration)
    ("begin", []) => :begin
    ("end", []) => :end
    else => fail Problem.unknown_form
  }
}

fn parse_increment(word: Str) -> Increment? { Increment.of(try word.parse_digits(10)) }

fn parse_elapsed(word: Str) -> Elapsed? { Elapsed.of(try time.parse_duration(word)) }

// Reports put their own rows' names in parentheses, so no label can pass for one of those.
fn is_name(word: Str) -> Bool {
  not word.starts_with("(") and word.chars.all(c => not c.is_space() and not c.is_unsafe_to_print())
}
