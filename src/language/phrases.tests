fn split(answer: Str) -> Text { words_of(answer).join(" ") }

expect split("About 6:40p.m., I'm sure!") == "about 6:40 pm , , im sure ,"
expect split("Six forty-five") == "6 45"
expect split("twenty, five") == "20 , 5"
expect split("٦:٤٠") == "6:40"
expect split("-5° or .5 or 6-7") == "minus 5 degrees or 0.5 or 6 - 7"
expect split("I don’t know") == "i unsure"

fn minutes_in(answer: Str) -> Int? {
  amount(words_of(answer), unit => match unit {
    "minutes" => 1
    "hour" | "hours" => 60
    else => none
  })?.value
}

expect minutes_in("twenty minutes") == 20
expect minutes_in("half an hour") == 30
expect minutes_in("three quarters of an hour") == 45
expect minutes_in("an hour and ten minutes") == 70
expect minutes_in(each("an hour and a half", "one and a half hours", "1.5 hours")) == 90
expect minutes_in(each("some minutes", "99999999999999999999 hours", "1.2.3 hours", "")) is none

test "no word is empty" (answer: Text) { expect words_of(answer).all(word => not word.is_empty()) }
