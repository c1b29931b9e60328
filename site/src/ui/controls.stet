// The buttons and keys that set the pace and open the help.
import icons { Icon }
import widgets/dialog
import widgets/shortcuts { Command }
import ../valley { Pace }
import ./session

type Order = pause | faster | put_away | help

const commands: List<Command<Order>> = [
  Command { id: :pause, label: "Pause, or carry on", keys: "p" },
  Command { id: :faster, label: "Hurry, or slow down", keys: "f" },
  Command { id: :put_away, label: "Put the card away, or stop drawing", keys: "escape" },
  Command { id: :help, label: "How it works", keys: "?" },
]

var listener = shortcuts.Listener()
var shows_help = false

pub fn press_key(event: KeyEvent) {
  order = @listener.press(event, commands) else return
  match order {
    :pause => toggle_pace(:paused)
    :faster => toggle_pace(:fast)
    :put_away => {
      session.select(none)
      session.stop_drawing()
    }
    :help => @shows_help = true
  }
}

fn toggle_pace(pace: Pace) {
  session.set_pace(if session.valley.pace == pace { :steady } else { pace })
}

pub view Controls() {
  <div class="controls">
    <div class="segmented" role="group" aria-label="Pace">
      <PaceButton pace={:paused}><Icon name={icons.pause}/></PaceButton>
      <PaceButton pace={:steady}><Icon name={icons.play}/></PaceButton>
      <PaceButton pace={:fast}><Icon name={icons.fast_forward}/></PaceButton>
    </div>
    <button
      class="ghost icon"
      aria-label="How it works"
      data-tip="How it works"
      on.click={@shows_help = true}
    >
      <Icon name={icons.book_open}/>
    </button>
  </div>
  if @shows_help { <Help on.close={@shows_help = false}/> }
}

view PaceButton(pace: Pace, children: view()) {
  <button
    aria-label={pace.label}
    data-tip={pace.label}
    aria-pressed={session.valley.pace == pace}
    on.click={session.set_pace(pace)}
  >
    children()
  </button>
}

view Help(on.close) {
  <dialog.Dialog aria-label="How it works" class="help" on.close={on.close()}>
    <h2>"How it works"</h2>
    <p>
      "Each sled flies the color of the town that it's bound for, and gets fresh dogs at every cabin. "
      "A team only ever runs one trail from its home. At the far end it has a breather, and then "
      "takes a load back or runs home light. Teams that meet swap sleds if that gets both home sooner."
    </p>
    <p>
      <b>"Drag from a cabin"</b>
      " to draw a trail. Let go on another to join them, or in the snow to "
      "build a relay. Ice is quick, woods are slower, and hills are hard. Drag anywhere else to look "
      "around, and scroll or pinch to zoom. The arrow keys, + and − do the same."
    </p>
    <p>
      <b>"Click a cabin"</b>
      " to give it teams. An amber ring is a team asleep, and a green one is a team "
      "that's ready. Every two bags that are delivered pay for another dog, up to 480. "
      "Click a trail to close it, or to build a cabin on it. Click a sled to follow it."
    </p>
    <p>
      <b>"With no pointer,"</b>
      " Tab to a cabin's name and press Enter. Its card can start a trail, and lists its trails and sleds."
    </p>
    <shortcuts.Sheet commands={commands}/>
    <footer><button class="primary" on.click={on.close()}>"Back to the trail"</button></footer>
  </dialog.Dialog>
}
