// The two signs that `splitting.words_of` keeps among the words, besides "," for a pause. Each
// stands only between two amounts. No answer can spell them, since "<" is never part of a word.

// A hyphen that may bind a number word into one time, as in "six-thirty".
internal const hyphen: Str = "<hyphen>"

// Any other hyphen or dash, as in "6-20" or "half an hour - 40 minutes".
internal const dash: Str = "<dash>"
