import tzdata

const today = Date { year: 2027, month: 1, day: 7 }

fn parse_today(line: [u8], zone_name: Str = "America/Sao_Paulo") -> Event? {
  zone = tzdata.load(zone_name) else panic("expected a zone")
  parse(line, Calendar { zone, today })
}

fn pix(action: Action, day: Date = today) -> Event {
  Event { step: "signup", label: "pix", action, day }
}

test "a count is 1 unless the line gives another" {
  expect parse_today("count signup pix") == pix(:count(1))
  expect parse_today(" count\tsignup  pix 25\r") == pix(:count(25))
  expect parse_today("count signup pix 0") == pix(:count(0))
  expect parse_today("count signup pix 9223372036854775807") == pix(:count(Int.max_value()))
}

test "a blank line is no event" { expect parse_today(each("", " \t")) is none }

test "names may be in any language" {
  expect parse_today("count confirmação cartão")
    == Event { step: "confirmação", label: "cartão", action: :count(1), day: today }
}

test "a count can't go down, or be too large" {
  number = each("-1", "+1", "1.5", "1e3", "x", "9223372036854775808", "99999999999999999999")
  expect parse_today("count signup pix {number}") fails Problem.bad_count
}

test "a duration has a unit" {
  expect parse_today("time signup pix 250ms") == pix(:time(250ms))
  expect parse_today("time signup pix 1m0.5s") == pix(:time(60.5s))
  expect parse_today("time signup pix 0s") == pix(:time(0s))

  duration = each("250", "-1s", "1,5s", "fast", "99999999999999999999s")
  expect parse_today("time signup pix {duration}") fails Problem.bad_duration
}

expect parse_today("begin signup pix") == pix(:begin)
expect parse_today("end signup pix") == pix(:end)

test "a name can't pass for a report's own row, or disturb a terminal" {
  name = each("(overflow)", "(all)", "a\u{1b}[2J", "a\u{a0}b", "a\u{202e}b")
  expect parse_today("count signup {name}") fails Problem.bad_name
  expect parse_today("count {name} pix") fails Problem.bad_name
}

test "a name has at most 200 bytes, in a line of any kind" {
  longest = each("x".repeat(200), "ã".repeat(100), "💳".repeat(50))
  (verb, operand) = each(("count", ""), ("count", "3"), ("time", "1s"), ("begin", ""), ("end", ""))
  expect parse_today("{verb} {longest} {longest} {operand}") is some(event)
    and (event.step, event.label) == (longest, longest)

  // The last has its 201st byte inside a character.
  name = each("{longest}a", "({longest}", longest.repeat(500), "x".repeat(199) + "ã")
  expect parse_today("{verb} {name} pix {operand}") fails Problem.long_name
  expect parse_today("{verb} signup {name} {operand}") fails Problem.long_name
}

test "a line in no known form, or that isn't UTF-8, is refused" {
  line = each(
    "count",
    "count signup",
    "count signup pix 1 2",
    "add signup pix",
    "time signup pix",
    "end signup pix 2",
  )
  expect parse_today(line) fails Problem.unknown_form
  expect parse_today(concat(["count signup ", [0xe3]])) fails Problem.not_utf8
}

fn day_at(instant: Str, zone_name: Str = "America/Sao_Paulo") -> Text {
  event = parse_today("at {instant} count signup pix", zone_name) else panic("it isn't blank")
  "{event.day}"
}

test "a count or a duration may say when it was" {
  day = Date { year: 2027, month: 1, day: 4 }
  expect parse_today("at 2027-01-05T02:30:00Z count signup pix") == pix(:count(1), day)
  expect parse_today(" at\t2027-01-05T02:30:00Z  count signup pix 3") == pix(:count(3), day)
  expect parse_today("at 2027-01-05T02:30:00Z time signup pix 2s") == pix(:time(2s), day)
}

test "a line with `at` is on that instant's day in the store's zone, by the rules of the time" {
  (instant, day) = each(
    ("2026-12-28T02:59:59.9999999999Z", "2026-12-27"),
    ("2026-12-28t03:00:00z", "2026-12-28"),
    ("2026-12-28T02:59:59-00:00", "2026-12-27"),
    ("2027-01-01T09:00:00+09:00", "2026-12-31"),
    ("2024-02-29T23:30:00.250-03:00", "2024-02-29"),
    // São Paulo had summer time then. It began by skipping a midnight, and ended by repeating
    // 23:00.
    ("2018-11-04T02:59:59Z", "2018-11-03"),
    ("2018-11-04T03:00:00Z", "2018-11-04"),
    ("2019-01-15T02:30:00Z", "2019-01-15"),
    ("2019-02-17T02:30:00Z", "2019-02-16"),
  )
  expect day_at(instant) == day
}

expect day_at("2027-01-01T03:59:59Z", "America/Manaus") == "2026-12-31"
expect day_at("2016-12-31T23:59:60Z", "UTC") == "2016-12-31"
expect day_at("2016-12-31T20:59:60.5-03:00", "UTC") == "2016-12-31"

test "the time after `at` has to exist, and have Z or an offset" {
  instant = each(
    "2026-02-30T12:00:00Z",
    "2026-02-29T12:00:00Z",
    "2026-12-30T24:00:00Z",
    "2026-12-30T12:00:60Z",
    "2026-12-30T12:00:00+24:00",
    "2026-12-30T12:00:00-03:60",
    "2026-12-30T12:00:00",
    "2026-12-30T12:00:00-0300",
    "2026-12-30T12:00:00-03",
    "2026-12-30T12:00Z",
    "2026-12-30 12:00:00Z",
    "2026-12-30",
    "today",
    "",
  )
  expect day_at(instant) fails Problem.bad_time
}

test "a line's day is from 2000-01-01 to tomorrow, in the store's zone" {
  expect day_at("2000-01-01T02:00:00Z") == "2000-01-01"
  expect day_at("1999-12-31T15:00:00Z", "Asia/Tokyo") == "2000-01-01"
  expect day_at("2027-01-09T02:59:59Z") == "2027-01-08"

  instant = each(
    "0000-01-01T00:00:00Z",
    "2000-01-01T01:59:59Z",
    "2027-01-09T03:00:00Z",
    "9999-12-31T23:59:59Z",
  )
  expect day_at(instant) fails Problem.bad_day
}

test "`at` goes only before a count or a duration that's right" {
  at = "at 2027-01-05T02:30:00Z"
  expect parse_today("{at} {each("begin", "end")} signup pix") fails Problem.dated_operation
  expect parse_today("{at} count signup {"x".repeat(201)}") fails Problem.long_name
  expect parse_today(each("at", at, "{at} {at} count signup pix")) fails Problem.unknown_form
}
