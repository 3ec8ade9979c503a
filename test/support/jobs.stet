// What the programs that try large inputs share. Time is in hours since 1970.
import stockflow { Span }
import tasks

pub data Failed { job: Text, reason: Text }

pub fn hours_from(start: Int, end: Int) -> Span {
  Span { start: Moment.epoch() + 1h * start, end: Moment.epoch() + 1h * end }
}

pub fn hour(number: Int) -> Span { hours_from(number, number + 1) }

// The limit is on the processor's time, so that a busy machine doesn't fail the job.
pub fn in_time<T: Owned + Copy, E: Copy>(job: Str, limit: Duration, work: fn() -> T fails E) -> T
    fails Failed | E {
  limits = tasks.Limits { cpu: :total(limit) }
  tasks.isolated(limits: limits, () => work()) catch tasks.StopReport(_) {
    fail Failed { job, reason: "it took too long" }
  }
}

pub fn confirm(job: Str, holds: Bool, reason: Str = "its answer is wrong") {
  if not holds { fail Failed { job, reason } }
}
