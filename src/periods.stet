// Chooses the days that a report shows, and adds their figures up by period.
import time { Date }
import ./tally { Amount, Key, Tally }

// A day as the command line names it.
pub type Day = date(Date) | today | yesterday

pub Day is Shown {
  fn text(self) -> Text {
    match self {
      :date(date) => "{date}"
      :today => "today"
      :yesterday => "yesterday"
    }
  }
}

pub Day is FromText {
  misfit = "has to be YYYY-MM-DD, today or yesterday"
  fn read(text: Str) -> Day? {
    match text {
      "today" => :today
      "yesterday" => :yesterday
      else => :date(try Date.parse(text))
    }
  }
}

pub fn Day.date_as_of(self, today: Date) -> Date {
  match self {
    :date(date) => date
    :today => today
    :yesterday => today.plus_days(-1) else panic("the clock is past the first day of year 0")
  }
}

pub type Unit = day | week | month

// A period is known by its first day, whichever of its days a report keeps.
fn Unit.start_of(self, date: Date) -> Date {
  claim if date.year > 0 {
    match self {
      :day => result == date
      :week => result.weekday() == 1 and 0 <= date.day_number() - result.day_number() < 7
      :month => result.year == date.year and result.month == date.month and result.day == 1
    }
  }

  match self {
    :day => date
    :week => date.monday()
    :month => date.with_day(1)
  }
}

pub fn Unit.name_of(self, start: Date?) -> Text {
  date = start else return "(undated)"
  match self {
    :day | :week => "{date}"
    :month => "{date.year_month()}"
  }
}

// What a report asks for. A plain one has none of these, since it doesn't read the store's zone.
pub data View { today: Date? = none, from: Date? = none, to: Date? = none, by: Unit? = none }

// The figures of a period's days added together, under keys that have no day.
pub type Sums { pub readonly tally: Tally = Tally(), pub readonly under_way: Tally = Tally() }
  claim every key, _ in @tally.amounts { key.day is none }
  claim every key, _ in @under_way.amounts { key.day is none }

fn View.keeps(self, day: Date?) -> Bool {
  // Both ends are included, and either leaves out what's undated.
  claim result
    == ((if @from is some(from) { day is some(kept) and from <= kept })
      and (if @to is some(to) { day is some(kept) and kept <= to }))

  date = day else return @from is none and @to is none
  (@from else date) <= date <= (@to else date)
}

fn View.period_of(self, day: Date?) -> Date? {
  // What's undated is a period by itself, and so is everything if the report isn't split.
  claim result
    == if @by is some(unit) and day is some(date) { some(unit.start_of(date)) } else { none }

  (try @by).start_of(try day)
}

spec fn View.shows_in(self, start: Date?, day: Date?) -> Bool {
  @keeps(day) and @period_of(day) == start
}

type Entry = MapEntry<Key, Amount>

// What an amount adds to a figure that has no day.
spec fn share(entry: Entry, key: Key) -> Int {
  if Key { ..entry.key, day: none } == key { entry.value } else { 0 }
}

spec fn on_all_days(entries: [Entry], key: Key) -> Int { entries.sum(entry => share(entry, key)) }

spec fn View.in_period(self, start: Date?, entries: [Entry], key: Key) -> Int {
  entries.sum(entry => if @shows_in(start, entry.key.day) { share(entry, key) } else { 0 })
}

spec fn amount_in(periods: Map<Date?, Sums>, start: Date?, key: Key) -> Int {
  periods.get(start)?.tally.get(key) else 0
}

spec fn under_way_in(periods: Map<Date?, Sums>, start: Date?, key: Key) -> Int {
  periods.get(start)?.under_way.get(key) else 0
}

spec fn in_all(periods: Map<Date?, Sums>, key: Key) -> Int {
  periods.values().sum(sums => sums.tally.get(key))
}

// Returns the periods that have any rows, by their first days.
pub fn View.split(self, tally: Tally, under_way: Tally) -> Map<Date?, Sums> {
  // A period has just the amounts of those of its days that were asked for.
  claim every start: Date?, key: Key {
    amount_in(result, start, key) == @in_period(start, tally.amounts.entry_list(), key)
  }

  // Operations under way belong to today, whenever they began.
  claim every start: Date?, key: Key {
    under_way_in(result, start, key)
      == if @shows_in(start, @today) { on_all_days(under_way.amounts.entry_list(), key) } else { 0 }
  }

  // However a whole report is split, nothing is lost or counted twice.
  claim if @from is none and @to is none {
    every key: Key {
      in_all(result, key) == on_all_days(tally.amounts.entry_list(), key)
    }
  }

  var periods = Map<Date?, Sums>()
  spec entries = tally.amounts.entry_list()
  spec var done = 0
  for dated, amount in tally.amounts {
    invariant done == entries.size - _rest.size()
    invariant every start: Date?, key: Key {
      amount_in(periods, start, key) == @in_period(start, entries[..done], key)
        and under_way_in(periods, start, key) == 0
    }

    invariant if @from is none and @to is none {
      every key: Key { in_all(periods, key) == on_all_days(entries[..done], key) }
    }

    if @keeps(dated.day) {
      add_amount(edit periods, @period_of(dated.day), Key { ..dated, day: none }, amount)
    }

    spec done += 1
  }

  if @keeps(@today) { add_under_way(edit periods, @period_of(@today), under_way) }
  periods
}

fn add_amount(edit periods: Map<Date?, Sums>, start: Date?, key: Key, amount: Amount) {
  require key.day is none

  claim every period: Date?, other: Key {
    amount_in(periods, period, other)
        == amount_in(old periods, period, other)
          + (if period == start and other == key { amount } else { 0 })
      and under_way_in(periods, period, other) == under_way_in(old periods, period, other)
  }

  claim every other: Key {
    in_all(periods, other) == in_all(old periods, other) + if other == key { amount } else { 0 }
  }

  periods.get_or_insert(start, Sums {}).tally.add(key, amount)
}

fn add_under_way(edit periods: Map<Date?, Sums>, start: Date?, under_way: Tally) {
  claim every period: Date?, key: Key {
    amount_in(periods, period, key) == amount_in(old periods, period, key)
      and under_way_in(periods, period, key)
        == under_way_in(old periods, period, key)
          + if period == start { on_all_days(under_way.amounts.entry_list(), key) } else { 0 }
  }

  claim every key: Key { in_all(periods, key) == in_all(old periods, key) }

  entries = under_way.amounts.entry_list()
  for done, entry in entries {
    invariant every period: Date?, key: Key {
      amount_in(periods, period, key) == amount_in(old periods, period, key)
        and under_way_in(periods, period, key)
          == under_way_in(old periods, period, key)
            + if period == start { on_all_days(entries[..done], key) } else { 0 }
    }

    invariant every key: Key { in_all(periods, key) == in_all(old periods, key) }

    periods.get_or_insert(start, Sums {}).under_way.add(Key { ..entry.key, day: none }, entry.value)
  }
}
