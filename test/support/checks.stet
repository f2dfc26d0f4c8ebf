// What the scripts in test/ check with. A check that doesn't hold fails its script.

import tasks

data WrongAnswer { step: Text, detail: Text }
data Stopped { step: Text, reason: Text }

pub fn check(step: Str, is_right: Bool, detail: Str = "") {
  if not is_right { fail WrongAnswer { step, detail } }
}

// Returns what the work does, if it takes no more than the five seconds that NOTES.md allows.
//
// That's CPU time. The scripts run side by side, so a clock would charge one for the others, and
// would only say so once work that takes hours was over. The library never waits or uses a second
// core, so on an idle machine the two are the same.
pub fn in_time<R: Copy + Owned, E: Copy>(step: Str, work: concurrent fn() -> R fails E) -> R {
  tasks.isolated(tasks.Limits { cpu: :total(5s) }, work) catch tasks.StopReport(report) {
    fail Stopped { step, reason: "{report}" }
  }
}
