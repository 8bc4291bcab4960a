const today = Date { year: 2027, month: 1, day: 7 }

fn parse_today(line: [u8]) -> Event? { parse(line, today) }

fn pix(action: Action, day: Date = today) -> Event {
  Event { step: "signup", label: "pix", action, day }
}

test "a count is 1 unless the line gives another" {
  expect parse_today("count signup pix") == pix(:count(1))
  expect parse_today(" count\tsignup  pix 25\r") == pix(:count(25))
  expect parse_today("count signup pix 0") == pix(:count(0))
  expect parse_today("count signup pix 9223372036854775807") == pix(:count(Int.max_value()))
}

test "a blank line is no event" { expect parse_today(each("", " \t")) is none }

test "names may be in any language" {
  expect parse_today("count confirmação cartão")
    == Event { step: "confirmação", label: "cartão", action: :count(1), day: today }
}

test "a count can't go down, or be too large" {
  number = each("-1", "+1", "1.5", "1e3", "x", "9223372036854775808", "99999999999999999999")
  expect parse_today("count signup pix {number}") fails Problem.bad_count
}

test "a duration has a unit" {
  expect parse_today("time signup pix 250ms") == pix(:time(250ms))
  expect parse_today("time signup pix 1m0.5s") == pix(:time(60.5s))
  expect parse_today("time signup pix 0s") == pix(:time(0s))

  duration = each("250", "-1s", "1,5s", "fast", "99999999999999999999s")
  expect parse_today("time signup pix {duration}") fails Problem.bad_duration
}

expect parse_today("begin signup pix") == pix(:begin)
expect parse_today("end signup pix") == pix(:end)

test "a name can't pass for a report's own row, or disturb a terminal" {
  name = each("(overflow)", "(all)", "a\u{1b}[2J", "a\u{a0}b", "a\u{202e}b")
  expect parse_today("count signup {name}") fails Problem.bad_name
  expect parse_today("count {name} pix") fails Problem.bad_name
}

test "a name has at most 200 bytes, in a line of any kind" {
  longest = each("x".repeat(200), "ã".repeat(100), "💳".repeat(50))
  (verb, operand) = each(("count", ""), ("count", "3"), ("time", "1s"), ("begin", ""), ("end", ""))
  expect parse_today("{verb} {longest} {longest} {operand}") is some(event)
    and (event.step, event.label) == (longest, longest)

  // The last has its 201st byte inside a character.
  name = each("{longest}a", "({longest}", longest.repeat(500), "x".repeat(199) + "ã")
  expect parse_today("{verb} {name} pix {operand}") fails Problem.long_name
  expect parse_today("{verb} signup {name} {operand}") fails Problem.long_name
}

test "other lines are refused" {
  line = each(
    "count",
    "count signup",
    "count signup pix 1 2",
    "add signup pix",
    "time signup pix",
    "end signup pix 2",
  )
  expect parse_today(line) fails Problem.unknown_form
  expect parse_today(concat(["count signup ", [0xe3]])) fails Problem.not_utf8
}
