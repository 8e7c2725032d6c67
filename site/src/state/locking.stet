// A lock that one tab can hold at a time.
import browser

// Only `while_held` has one of these to lend, so code that asks for one can't run without the lock.
pub unique type Permit {}

// A browser has locks only for a page that's served by https, or from localhost.
pub data NoLock {}

type Stage = unwanted | wanted | granted | refused

pub helper browser_lock(name: Str) {
  var stage = Stage.unwanted

  // Waits for the lock, and keeps it until `work` ends.
  pub fn while_held<E>(work: fn(Permit) fails E | NoLock) fails E | NoLock {
    if not navigator.supports("locks") { fail NoLock {} }
    while @stage != :unwanted { await until @stage == :unwanted }
    @stage = :wanted
    _letting_go = on_exit(() => @stage = :unwanted)
    request()
    await until @stage != :wanted
    if @stage == :refused { fail NoLock {} }
    await work(Permit {})
  }

  // The browser lends its lock for as long as a callback runs. That can't give back a failure of
  // ours, so the work is done outside it, and it only waits. Whoever asked may have gone meanwhile.
  action request() {
    queue if running

    _ = await navigator.locks.request(name, _ => {
      if @stage == :wanted { @stage = :granted }
      await until @stage != :granted
    }) catch _ {
      if @stage == :wanted { @stage = :refused }
    }
  }
}
