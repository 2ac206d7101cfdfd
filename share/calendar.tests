pub fn date(text: Str) -> Date { Date.parse(text) else panic("not a date") }

test "a day ends at midnight in Singapore" {
  midnight = date("2027-03-01").start_of_day() + 16h
  expect day_of(midnight - 1ms) == date("2027-03-01") and day_of(midnight) == date("2027-03-02")
}

expect written_span(date("2027-03-05"), date("2027-03-05")) == "5 Mar 2027"
expect written_span(date("2027-03-05"), date("2027-03-19")) == "5 to 19 Mar 2027"
expect written_span(date("2027-03-25"), date("2027-04-02")) == "25 Mar to 2 Apr 2027"
expect written_span(date("2027-12-25"), date("2028-12-02")) == "25 Dec 2027 to 2 Dec 2028"

test "a wait is given in days, months or years" {
  days = ["2027-03-01", "2027-03-02", "2027-04-29", "2027-06-01", "2030-03-05"]
  expect days.map(day => how_soon(date(day), date("2027-03-01")))
    == ["today", "tomorrow", "in 59 days", "in 3 months", "in 3 years"]
}
