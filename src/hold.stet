// The wait that a job's `hold` allows.

// The plate waits for `seconds` once it has had `after` passes. Zero passes means that there's no
// place for a wait.
pub data Wait { after: Int = 0, seconds: Int = 0 }

// How long the plate waits once it has had this many passes.
pub fn Wait.seconds_after(self, passes: Int) -> Int {
  if passes == @after { @seconds } else { 0 }
}
