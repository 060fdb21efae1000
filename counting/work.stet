// Lets a caller give up on a job that turns out to be too large.
//
// Such a job takes a `limit`, and calls it with all the work that it has done so far, in units of
// its own. The job stops if that call fails. With `unlimited` it can't, so the job always has a
// result.

pub data TooMuch {}

pub fn unlimited(_work: F64) {}

// Returns the job's result, or none if its work passes `most`.
pub fn up_to<T>(most: F64, job: fn(fn(F64) fails TooMuch) -> T fails TooMuch) -> T? {
  job(work => if work > most { fail TooMuch {} }) catch TooMuch {} { none }
}
