// Keeps the page free for typing while something slow is worked out.
import worker

// If the worker's script can't be loaded, the page does the work itself.
pub fn in_background<R: Owned + Copy>(work: pure fn() -> R uses nothing) -> R {
  (await worker.run(work)) else work()
}
