// Keeps the picture in the browser's storage, which is also how tabs share it.
import browser
import storage
import ./rules/keepsake { Keepsake }
import ./studio

// Any tab may write to this.
live shared_slot = storage.slot("picture", Keepsake {}, on.outside_change: catch_up())

// The picture as this tab last read or wrote it. Where the studio's differs from this, there's
// something to save, and where the slot's does, another tab has made a change.
var last_synced = Keepsake {}

// Returns false if no picture was kept.
pub fn reopen_picture() -> Bool {
  world = @shared_slot.value.world(studio.new_seed()) else return false
  studio.start_from(world)
  true
}

pub fn keep_saving() {
  @last_synced = Keepsake.of(studio.timeline.world)
  window.on_pagehide(_ => leave())
  document.on_visibilitychange(_ => if document.hidden { leave() })
  loop {
    await sleep(500ms)
    save()
  }
}

// Only puddles are kept, and a page that's out of sight may never get another frame.
fn leave() {
  studio.finish_everything()
  save()
}

fn save() {
  if Keepsake.of(studio.timeline.world) == @last_synced { return }

  // This catches up with any save that was missed while the browser had the tab frozen.
  @shared_slot.read_again()
  current = Keepsake.of(studio.timeline.world)
  @shared_slot.set(current)
  if not @shared_slot.has_failed { @last_synced = current }
}

// Takes in whatever another tab has saved.
fn catch_up() {
  before = @last_synced.world(0) else return
  after = @shared_slot.value.world(0) else return
  if after == before { return }
  @last_synced = Keepsake.of(after)
  studio.take_in(before, after)
}
