// Work that would keep the page from responding.
import worker

// Does the work in a worker. If none can be loaded, the page does it, after a pause in which it can
// draw and take input. So a caller can loop, and can be stopped between one call and the next.
pub fn in_background<R: Owned + Copy>(work: pure fn() -> R uses nothing) -> R {
  await worker.run(work) else {
    await sleep(1ms)
    work()
  }
}
