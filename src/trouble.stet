// Why an examination ends with no verdict.

// The examiner itself can't go on. This says nothing of the student's locking.
pub data Trouble { message: Text }

// A wait was cut short, by a signal or by the time limit.
pub fn interrupted() -> Trouble { Trouble { message: "interrupted" } }
