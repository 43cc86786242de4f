// What has to happen as time passes, even if no client sends anything.
import tasks
import ./loans

// Keeps the time left counting down, and takes memory back from stalled clients. It also announces
// a change whose own task ended too soon to.
pub fn tick_each_second() {
  while tasks.sleep(1s) is :woke {
    loans.recall_if_memory_is_short()
    loans.changed.wake_all()
  }
}
