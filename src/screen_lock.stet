// A write may wait for the terminal, and nothing else may move the cursor meanwhile. So the tasks
// take turns to draw the table or show a message.
import tasks

const released = tasks.Notify.new()

pub shared port ScreenLock = Lock { try_acquire, release }

pub data Lock { is_held: Bool = false }

fn Lock.try_acquire(edit self) -> Bool { not replace(edit @is_held, true) }

fn Lock.release(edit self) {
  @is_held = false
  released.wake_all()
}

// Runs `f` with the screen to itself, and to its end, even in a canceled task.
pub fn hold(f: fn()) {
  tasks.uncanceled(forever, () => {
    _ = released.wait_until(() => ScreenLock.try_acquire())
    f()
    ScreenLock.release()
  })
}
