fn split(answer: Str) -> Text { words_of(answer).join(" ") }

expect split("About 6:40p.m., I'm sure!") == "about 6:40 pm , , im sure ,"
expect split("Six forty-five") == "6 45"
expect split("twenty, five") == "20 , 5"
expect split("٦:٤٠") == "6:40"
expect split("-5° or .5 or 6-7") == "minus 5 degrees or 0.5 or 6 {signs.dash} 7"
expect split("six-thirty") == "6 {signs.hyphen} 30"
expect split("half-past (six) = *") == "half past 6"
expect split("6 {signs.dash} 7") == "6 dash 7"  // A witness can't type one.
expect split("I don’t know") == "i unsure"

test "no word is empty" (answer: Text) { expect words_of(answer).all(word => not word.is_empty()) }
