// Calendar quarters, which are written as in "2027-Q1".
import time { Date }

pub type QuarterNumber = Int where 1 <= it <= 4
pub data Quarter { year: time.Year, number: QuarterNumber }
pub Quarter is Ordered

pub Quarter is Shown {
  fn text(self) -> Text { "{@year.zero_pad(4)}-Q{@number}" }
}

pub Quarter is FromText {
  misfit = "must be a quarter, such as 2027-Q1"

  fn read(text: Str) -> Quarter? {
    (year, rest) = text.cut_text("-Q")
    number = try rest
    if year.size != 4 or number.size != 1 { return none }
    Quarter {
      year: try time.Year.of(try year.parse_digits(10)),
      number: try QuarterNumber.of(try number.parse_digits(10)),
    }
  }
}

pub fn Quarter.containing(day: Date) -> Quarter {
  claim result.year == day.year and 3 * result.number - 2 <= day.month <= 3 * result.number

  Quarter { year: day.year, number: (day.month + 2) / 3 }
}

pub fn Quarter.first_day(self) -> Date { Date { year: @year, month: 3 * @number - 2, day: 1 } }

pub fn Quarter.last_day(self) -> Date {
  time.YearMonth { year: @year, month: 3 * @number }.last_day()
}

test "a day lies in its quarter, whose name reads back" (day: Date) {
  quarter = Quarter.containing(day)
  expect quarter.first_day() <= day <= quarter.last_day()
  expect Quarter.containing(quarter.last_day()) == quarter
  expect Quarter.read("{quarter}") == quarter
}

expect Quarter.read(each("2027-Q0", "2027-Q5", "27-Q1", "2027Q1", "+027-Q1", "")) is none
