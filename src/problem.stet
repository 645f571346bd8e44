// A reason to stop, in words for the user.
pub data Problem { message: Text }

// Several reasons, which each get a line.
pub data Problems { messages: List<Text> }
