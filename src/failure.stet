// How the user is told that something went wrong.
import io
import system

// A failure that keeps a command from running, already worded for the user.
pub data Failure { message: Text }

pub fn complain(message: Str) { io.print_error("upgrades: {system.unquoted_line(message)}") }
