// A failure that keeps a command from running, already worded for the user.
pub data Failure { message: Text }
