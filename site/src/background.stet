// Keeps the page free for typing while something slow is worked out.
import worker
import ./rules/term { Term }

pub fn in_background<R: Owned + Copy>(term: Term, work: pure fn() -> R uses nothing) -> R {
  // A browser lets a stopped worker run on for a while, so long work waits for a pause in the
  // typing.
  await sleep(10ms * term.length)

  // If the worker's script can't be loaded, the page does the work itself.
  (await worker.run(work)) else work()
}
