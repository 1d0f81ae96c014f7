fn split(answer: Str) -> Text { words_of(answer).join(" ") }

expect split("About 6:40p.m., I'm sure!") == "about 6:40 pm , , im sure ,"
expect split("Six forty-five") == "6 45"
expect split("twenty, five") == "20 , 5"
expect split("٦:٤٠") == "6:40"
expect split("-5° or .5 or 6-7") == "minus 5 degrees or 0.5 or 6 - 7"
expect split("I don’t know") == "i unsure"

test "no word is empty" (answer: Text) { expect words_of(answer).all(word => not word.is_empty()) }
