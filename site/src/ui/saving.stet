// Keeps the valley in the browser from one visit to the next. Only the tab that opened it last may
// save it.
import page { Storage }
import storage
import widgets/toasts
import ../valley { Valley }

const valley_key = "valley"
const holder_key = "valley holder"

// The valley as it was left, if there's a save that can be used.
pub var found: Valley? = Valley.restore(Storage.get(:local, valley_key) else "")

pub var has_failed = false

// Once this is true, it stays so until a reload.
pub var is_open_elsewhere = false

var this_tab = page.uuid()

// If the browser won't take this tab's name, the one that it found is still there.
var earlier_tab = Storage.get(:local, holder_key)

// The valley's clock when it was last saved.
var saved_at = @found?.world.service.now

live other_tabs = storage.watch(holder_key, on.outside_change: look_for_later_tab())

task open {
  @has_failed = not hold()
  if @found is none and Storage.get(:local, valley_key) is not none {
    toasts.show(
      "The save couldn't be used, so this is the first valley.",
      kind: :warning,
      duration: 0s,
    )
  }
}

// Returns false if the browser won't record that this tab has the valley.
fn hold() -> Bool {
  Storage.get(:local, holder_key) == @this_tab or Storage.set(:local, holder_key, @this_tab)
}

fn look_for_later_tab() {
  holder = Storage.get(:local, holder_key) else return
  if holder != @this_tab and holder != @earlier_tab { @is_open_elsewhere = true }
}

// A tab that has been frozen hears of no other, so this looks for itself.
pub fn save(valley: Valley) {
  look_for_later_tab()
  if @is_open_elsewhere { return }
  @has_failed = not hold() or not Storage.set(:local, valley_key, valley.save())
  @saved_at = valley.world.service.now
}

// Saves it if it has run on, or if the last try failed.
pub fn catch_up(valley: Valley) {
  look_for_later_tab()
  if @has_failed or @saved_at != valley.world.service.now { save(valley) }
}
