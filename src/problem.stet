// A reason to stop, in words for the user.
pub data Problem { message: Text }
