// Chooses the days that a report shows, and adds their figures up.
import time { Date }
import ./tally { Key, Tally }

// A day as the command line names it.
pub type Day = date(Date) | today | yesterday

pub Day is Shown {
  fn text(self) -> Text {
    match self {
      :date(date) => "{date}"
      :today => "today"
      :yesterday => "yesterday"
    }
  }
}

pub Day is FromText {
  misfit = "has to be YYYY-MM-DD, today or yesterday"
  fn read(text: Str) -> Day? {
    match text {
      "today" => :today
      "yesterday" => :yesterday
      else => :date(try Date.parse(text))
    }
  }
}

pub fn Day.date_as_of(self, today: Date) -> Date {
  match self {
    :date(date) => date
    :today => today
    :yesterday => today.plus_days(-1) else panic("the clock is past the first day of year 0")
  }
}

// What a report asks for. A plain one has none of these, since it doesn't read the store's zone.
pub data View { today: Date? = none, from: Date? = none, to: Date? = none }

// The figures of some days added together, under keys that have no day.
pub data Sums { tally: Tally = Tally(), under_way: Tally = Tally() }

fn View.keeps(self, day: Date?) -> Bool {
  date = day else return @from is none and @to is none
  (@from else date) <= date <= (@to else date)
}

// Operations under way belong to today, whenever they began.
pub fn View.sum(self, tally: Tally, under_way: Tally) -> Sums {
  var sums = Sums {}
  for key, amount in tally.amounts {
    if @keeps(key.day) { sums.tally.add(Key { ..key, day: none }, amount) }
  }

  if @keeps(@today) { sums.under_way = under_way }
  sums
}
