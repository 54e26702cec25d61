// What's wrong with a line of an exam or a row of answers, in words for the teacher. Whoever
// catches it knows where that is.
pub data Problem { message: Text }

pub fn problem(take message: Text) -> Problem { Problem { message } }
