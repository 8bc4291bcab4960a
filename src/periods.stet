// Chooses the days that a report shows, and adds their figures up by period.
import time { Date }
import ./tally { Amount, Key, Tally }

// A day as the command line names it.
pub type Day = date(Date) | today | yesterday

pub Day is Shown {
  fn text(self) -> Text {
    match self {
      :date(date) => "{date}"
      :today => "today"
      :yesterday => "yesterday"
    }
  }
}

pub Day is FromText {
  misfit = "has to be YYYY-MM-DD, today or yesterday"
  fn read(text: Str) -> Day? {
    match text {
      "today" => :today
      "yesterday" => :yesterday
      else => :date(try Date.parse(text))
    }
  }
}

pub fn Day.date_as_of(self, today: Date) -> Date {
  match self {
    :date(date) => date
    :today => today
    :yesterday => today.plus_days(-1) else panic("the clock is past the first day of year 0")
  }
}

pub type Unit = day | week | month

// A period is known by its first day, whichever of its days a report keeps.
fn Unit.start_of(self, date: Date) -> Date {
  claim if date.year > 0 {
    match self {
      :day => result == date
      :week => result.weekday() == 1 and 0 <= date.day_number() - result.day_number() < 7
      :month => result.year == date.year and result.month == date.month and result.day == 1
    }
  }

  match self {
    :day => date
    :week => date.monday()
    :month => date.with_day(1)
  }
}

pub type Period = undated | dated(unit: Unit, start: Date)

fn Unit.period_of(self, day: Date?) -> Period {
  // What's undated is a period by itself.
  claim match day {
    some(date) => result == :dated(self, @start_of(date))
    none => result is :undated
  }

  date = day else return :undated
  :dated(self, @start_of(date))
}

pub fn Period.title(self) -> Text {
  match self {
    :undated => "(undated)"
    :dated(:day | :week, start) => "{start}"
    :dated(:month, start) => "{start.year_month()}"
  }
}

// The days that a report asks for, with either end open if it's missing, and the day that it's on.
pub data Span { from: Date?, to: Date?, today: Date }

pub type View =
  | plain              // every figure, for which neither the clock nor the store's zone is needed
  | whole(Span)        // the figures of some days, added together
  | split(Span, Unit)  // those of each period by itself

fn Span.keeps(self, day: Date?) -> Bool {
  // Both ends are included, and either leaves out what's undated.
  claim result
    == ((if @from is some(from) { day is some(kept) and from <= kept })
      and (if @to is some(to) { day is some(kept) and kept <= to }))

  date = day else return @from is none and @to is none
  (@from else date) <= date <= (@to else date)
}

// The figures of some days added together, under keys that have no day.
pub type Sums { pub readonly tally: Tally = Tally(), pub readonly under_way: Tally = Tally() }
  claim every key, _ in @tally.amounts { key.day is none }
  claim every key, _ in @under_way.amounts { key.day is none }

type Entry = MapEntry<Key, Amount>

// What an amount adds to a figure that has no day.
spec fn share(entry: Entry, key: Key) -> Int {
  if Key { ..entry.key, day: none } == key { entry.value } else { 0 }
}

spec fn on_all_days(entries: [Entry], key: Key) -> Int { entries.sum(entry => share(entry, key)) }

// Returns the sums for a plain report.
pub fn Sums.of_all_days(tally: Tally, under_way: Tally) -> Sums {
  claim every key: Key {
    result.tally.get(key) == on_all_days(tally.amounts.entry_list(), key)
  }

  claim every key: Key {
    result.under_way.get(key) == on_all_days(under_way.amounts.entry_list(), key)
  }

  Sums { tally: without_days(tally), under_way: without_days(under_way) }
}

fn without_days(tally: Tally) -> Tally {
  claim every key: Key {
    result.get(key) == on_all_days(tally.amounts.entry_list(), key)
  }

  claim every key, _ in result.amounts { key.day is none }

  var sum = Tally()
  spec entries = tally.amounts.entry_list()
  spec var done = 0
  for dated, amount in tally.amounts {
    invariant done == entries.size - _rest.size()
    invariant every key: Key { sum.get(key) == on_all_days(entries[..done], key) }
    invariant every key, _ in sum.amounts { key.day is none }

    sum.add(Key { ..dated, day: none }, amount)
    spec done += 1
  }

  sum
}

spec fn Span.on_kept_days(self, entries: [Entry], key: Key) -> Int {
  entries.sum(entry => if @keeps(entry.key.day) { share(entry, key) } else { 0 })
}

pub fn Span.sum(self, tally: Tally, under_way: Tally) -> Sums {
  // It has just the amounts of the days that were asked for.
  claim every key: Key {
    result.tally.get(key) == @on_kept_days(tally.amounts.entry_list(), key)
  }

  // Operations under way belong to today, whenever they began.
  claim every key: Key {
    result.under_way.get(key)
      == if @keeps(@today) { on_all_days(under_way.amounts.entry_list(), key) } else { 0 }
  }

  var sum = Tally()
  spec entries = tally.amounts.entry_list()
  spec var done = 0
  for dated, amount in tally.amounts {
    invariant done == entries.size - _rest.size()
    invariant every key: Key { sum.get(key) == @on_kept_days(entries[..done], key) }
    invariant every key, _ in sum.amounts { key.day is none }

    if @keeps(dated.day) { sum.add(Key { ..dated, day: none }, amount) }
    spec done += 1
  }

  Sums { tally: sum, under_way: if @keeps(@today) { without_days(under_way) } else { Tally() } }
}

spec fn Span.shows_in(self, unit: Unit, period: Period, day: Date?) -> Bool {
  @keeps(day) and unit.period_of(day) == period
}

spec fn Span.in_period(self, unit: Unit, period: Period, entries: [Entry], key: Key) -> Int {
  entries.sum(entry => if @shows_in(unit, period, entry.key.day) { share(entry, key) } else { 0 })
}

spec fn amount_in(periods: Map<Period, Sums>, period: Period, key: Key) -> Int {
  periods.get(period)?.tally.get(key) else 0
}

spec fn under_way_in(periods: Map<Period, Sums>, period: Period, key: Key) -> Int {
  periods.get(period)?.under_way.get(key) else 0
}

spec fn in_all(periods: Map<Period, Sums>, key: Key) -> Int {
  periods.values().sum(sums => sums.tally.get(key))
}

// Returns the periods that have any rows.
pub fn Span.split(self, unit: Unit, tally: Tally, under_way: Tally) -> Map<Period, Sums> {
  // A period has just the amounts of those of its days that were asked for.
  claim every period: Period, key: Key {
    amount_in(result, period, key) == @in_period(unit, period, tally.amounts.entry_list(), key)
  }

  // Operations under way belong to today, whenever they began.
  claim every period: Period, key: Key {
    under_way_in(result, period, key)
      == if @shows_in(unit, period, @today) {
        on_all_days(under_way.amounts.entry_list(), key)
      } else {
        0
      }
  }

  // However all the days are split, nothing is lost or counted twice.
  claim if @from is none and @to is none {
    every key: Key {
      in_all(result, key) == on_all_days(tally.amounts.entry_list(), key)
    }
  }

  var periods = Map<Period, Sums>()
  spec entries = tally.amounts.entry_list()
  spec var done = 0
  for dated, amount in tally.amounts {
    invariant done == entries.size - _rest.size()
    invariant every period: Period, key: Key {
      amount_in(periods, period, key) == @in_period(unit, period, entries[..done], key)
        and under_way_in(periods, period, key) == 0
    }

    invariant if @from is none and @to is none {
      every key: Key { in_all(periods, key) == on_all_days(entries[..done], key) }
    }

    if @keeps(dated.day) {
      add_amount(edit periods, unit.period_of(dated.day), Key { ..dated, day: none }, amount)
    }

    spec done += 1
  }

  if @keeps(@today) and not under_way.amounts.is_empty() {
    set_under_way(edit periods, unit.period_of(@today), under_way)
  }

  periods
}

fn add_amount(edit periods: Map<Period, Sums>, target: Period, key: Key, amount: Amount) {
  require key.day is none

  claim every period: Period, other: Key {
    amount_in(periods, period, other)
        == amount_in(old periods, period, other)
          + (if period == target and other == key { amount } else { 0 })
      and under_way_in(periods, period, other) == under_way_in(old periods, period, other)
  }

  claim every other: Key {
    in_all(periods, other) == in_all(old periods, other) + if other == key { amount } else { 0 }
  }

  periods.get_or_insert(target, Sums {}).tally.add(key, amount)
}

fn set_under_way(edit periods: Map<Period, Sums>, target: Period, under_way: Tally) {
  claim every period: Period, key: Key {
    amount_in(periods, period, key) == amount_in(old periods, period, key)
      and under_way_in(periods, period, key)
        == if period == target {
          on_all_days(under_way.amounts.entry_list(), key)
        } else {
          under_way_in(old periods, period, key)
        }
  }

  claim every key: Key { in_all(periods, key) == in_all(old periods, key) }

  periods.get_or_insert(target, Sums {}).under_way = without_days(under_way)
}
