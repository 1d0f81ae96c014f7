import ./splitting

fn minutes_in(answer: Str) -> Int? {
  amount(splitting.words_of(answer), unit => match unit {
    "minutes" => 1
    "hour" | "hours" => 60
    else => none
  })?.value
}

expect minutes_in("twenty minutes") == 20
expect minutes_in("half an hour") == 30
expect minutes_in("three quarters of an hour") == 45
expect minutes_in("an hour and ten minutes") == 70
expect minutes_in(each("an hour and a half", "one and a half hours", "1.5 hours")) == 90
expect minutes_in(each("some minutes", "99999999999999999999 hours", "1.2.3 hours", "")) is none
