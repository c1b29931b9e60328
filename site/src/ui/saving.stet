// Keeps the valley in the browser from one visit to the next.
import page { Storage }
import widgets/toasts
import ../valley { Valley }

const valley_key = "valley"

// The valley as it was left, if there's a save that can be used.
pub var found: Valley? = Valley.restore(Storage.get(:local, valley_key) else "")

pub var has_failed = false

// The valley's clock when it was last saved.
var saved_at = @found?.world.service.now

task explain_refusal {
  if @found is none and Storage.get(:local, valley_key) is not none {
    toasts.show("The save couldn't be used, so this is the first valley.", kind: :warning, duration: 0s)
  }
}

pub fn save(valley: Valley) {
  @has_failed = not Storage.set(:local, valley_key, valley.save())
  @saved_at = valley.world.service.now
}

// Saves it if it has run on, or if the last try failed.
pub fn catch_up(valley: Valley) {
  if @has_failed or @saved_at != valley.world.service.now { save(valley) }
}
