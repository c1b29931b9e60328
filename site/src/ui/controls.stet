// The buttons and shortcuts for the game as a whole: its pace, its help, and starting again.
import icons { Icon }
import widgets/dialog
import widgets/shortcuts { Command }
import ../valley { Pace }
import ./drawing
import ./lens
import ./session
import ./side

type Shortcut = pause | faster | serum_runs | put_away | help

const commands: List<Command<Shortcut>> = [
  Command { id: :pause, label: "Pause, or carry on", keys: "p" },
  Command { id: :faster, label: "Hurry, or slow down", keys: "f" },
  Command { id: :serum_runs, label: "Serum runs", keys: "s" },
  Command { id: :put_away, label: "Put the card away, or stop drawing", keys: "escape" },
  Command { id: :help, label: "How it works", keys: "?" },
]

var listener = shortcuts.Listener()
var shows_help = false

// Returns false if the key isn't a shortcut.
pub fn obey_shortcut(event: KeyEvent) -> Bool {
  shortcut = @listener.press(event, commands) else return false
  match shortcut {
    :pause => toggle_pace(:paused)
    :faster => toggle_pace(:fast)
    :serum_runs => side.toggle_runs()
    :put_away => {
      side.put_away()
      drawing.stop()
    }
    :help => @shows_help = true
  }

  true
}

fn toggle_pace(pace: Pace) {
  session.set_pace(if session.valley.pace == pace { :steady } else { pace })
}

pub action ask_to_start_again() {
  skip if running

  is_agreed = await dialog.confirm(
    "Start again?",
    detail: "This valley will be replaced by the first one, and all that you've built will be lost.",
    accept: "Yes, start again",
    decline: "Keep this valley",
    is_destructive: true,
  )
  if not is_agreed { return }

  session.start_again()
  side.close_card()
  drawing.stop()
  lens.reset()
}

pub view Controls() {
  <div class="controls">
    <div class="segmented" role="group" aria-label="Pace">
      <PaceButton pace={:paused}><Icon name={icons.pause}/></PaceButton>
      <PaceButton pace={:steady}><Icon name={icons.play}/></PaceButton>
      <PaceButton pace={:fast}><Icon name={icons.fast_forward}/></PaceButton>
    </div>
    <button
      class="ghost icon"
      aria-label="How it works"
      data-tip="How it works"
      on.click={@shows_help = true}
    >
      <Icon name={icons.book_open}/>
    </button>
  </div>
  if @shows_help { <Help on.close={@shows_help = false}/> }
}

view PaceButton(pace: Pace, children: view()) {
  <button
    aria-label={pace.label}
    data-tip={pace.label}
    aria-pressed={session.valley.pace == pace}
    on.click={session.set_pace(pace)}
  >
    children()
  </button>
}

view Help(on.close) {
  <dialog.Dialog aria-label="How it works" class="help" on.close={on.close()}>
    // The focus starts here, or a small window would open it scrolled down to its button.
    <h2 tabindex="-1" autofocus>"How it works"</h2>
    <p>
      "Each sled flies the color of the town that it's bound for, and gets fresh dogs at every cabin. "
      "A team only ever runs one trail from its home. At the far end it has a breather, and then "
      "takes a load back or runs home light. Teams that meet swap sleds if that gets both home sooner."
    </p>
    <p>
      <b>"Drag from a cabin"</b>
      " to draw a trail. Let go on another to join them, or in the snow to "
      "build a relay. Ice is quick, woods are slower, and hills are hard. Drag anywhere else to look "
      "around, and scroll or pinch to zoom. The arrow keys, + and − do the same."
    </p>
    <p>
      <b>"Click a cabin"</b>
      " to give it teams. An amber ring is a team asleep, and a green one is a team "
      "that's ready. Every two bags that are delivered pay for another dog, up to 480. "
      "Click a trail to close it, or to build a cabin on it. Click a sled to follow it."
    </p>
    <p>
      <b>"Change a team's size"</b>
      " with 2 more dogs or 2 fewer dogs, on its cabin's card. That's done at once, with the spare "
      "dogs, and needs no bed. A team that's out keeps any dogs that it needs to get home, or to "
      "make its swap pay."
    </p>
    <p>
      <b>"Serum runs"</b>
      " races serum from Port Ansel to a town. Meet one limit to be on time, and the other for gold. "
      "Serum goes first in every yard, behind the largest team that's ready, and is swapped only if "
      "that's quicker. Look for its red cross, or press Follow beside its clock."
    </p>
    <p>
      <b>"Hold a team"</b>
      " on its cabin's card to keep it fresh. It finishes its round, and then leaves home only for "
      "serum, which ends the hold. A pink ring and flag mark it. Other mail may have to wait, so "
      "release a team if a cabin says so."
    </p>
    <p>
      <b>"With no pointer,"</b>
      " Tab to a cabin's name and press Enter. Its card can start a trail, and lists its trails and sleds."
    </p>
    <shortcuts.Sheet commands={commands}/>
    <footer><button class="primary" on.click={on.close()}>"Back to the trail"</button></footer>
  </dialog.Dialog>
}
