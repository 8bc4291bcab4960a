// Chooses the days that a report shows, and adds their figures up by period.
import time { Date }
import ./tally { Key, Tally }

// A day as the command line names it.
pub type Day = date(Date) | today | yesterday

pub Day is Shown {
  fn text(self) -> Text {
    match self {
      :date(date) => "{date}"
      :today => "today"
      :yesterday => "yesterday"
    }
  }
}

pub Day is FromText {
  misfit = "has to be YYYY-MM-DD, today or yesterday"
  fn read(text: Str) -> Day? {
    match text {
      "today" => :today
      "yesterday" => :yesterday
      else => :date(try Date.parse(text))
    }
  }
}

pub fn Day.date_as_of(self, today: Date) -> Date {
  match self {
    :date(date) => date
    :today => today
    :yesterday => today.plus_days(-1) else panic("the clock is past the first day of year 0")
  }
}

pub type Unit = day | week | month

// A period is known by its first day, whichever of its days a report keeps.
fn Unit.start_of(self, date: Date) -> Date {
  match self {
    :day => date
    :week => date.monday()
    :month => date.with_day(1)
  }
}

pub fn Unit.name_of(self, start: Date?) -> Text {
  date = start else return "(undated)"
  match self {
    :day | :week => "{date}"
    :month => "{date.year_month()}"
  }
}

// What a report asks for. A plain one has none of these, since it doesn't read the store's zone.
pub data View { today: Date? = none, from: Date? = none, to: Date? = none, by: Unit? = none }

// The figures of a period's days added together, under keys that have no day.
pub data Sums { tally: Tally = Tally(), under_way: Tally = Tally() }

fn View.keeps(self, day: Date?) -> Bool {
  date = day else return @from is none and @to is none
  (@from else date) <= date <= (@to else date)
}

// It's none for what's undated, and for everything if the report isn't split.
fn View.period_of(self, day: Date?) -> Date? { (try @by).start_of(try day) }

// Returns the periods that have any rows, by their first days.
pub fn View.split(self, tally: Tally, under_way: Tally) -> Map<Date?, Sums> {
  var periods = Map<Date?, Sums>()
  for key, amount in tally.amounts {
    if @keeps(key.day) {
      edit sums = periods.get_or_insert(@period_of(key.day), Sums {})
      sums.tally.add(Key { ..key, day: none }, amount)
    }
  }

  // Operations under way belong to today, whenever they began.
  if @keeps(@today) and not under_way.amounts.is_empty() {
    periods.get_or_insert(@period_of(@today), Sums {}).under_way = under_way
  }

  periods
}
