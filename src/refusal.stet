// A reason to stop that isn't a file error, worded for the user.
pub data Refusal { message: Text }
