// The keyboard's shortcuts, and the help sheet that lists them with the rules.
import widgets/dialog
import widgets/shortcuts { Command }
import ./game { Tool }
import ./garden { Lettuce }

pub type Order =
  | zoom(Lettuce)
  | zoom_out
  | turn(by: Int)
  | write_in
  | take_up(Tool)
  | hint
  | undo
  | redo
  | help

pub const commands: List<Command<Order>> = [
  Command { id: :zoom(:romaine), label: "Zoom north-west", keys: "q" },
  Command { id: :zoom(:iceberg), label: "Zoom north-east", keys: "w" },
  Command { id: :zoom(:lollo), label: "Zoom south-west", keys: "a" },
  Command { id: :zoom(:butterhead), label: "Zoom south-east", keys: "s" },
  Command { id: :zoom_out, label: "Zoom out", keys: "z" },
  Command { id: :write_in, label: "Write the zoom in", keys: "e" },
  Command { id: :turn(1), label: "Next sighting", keys: "n" },
  Command { id: :turn(-1), label: "Previous sighting", keys: "b" },
  Command { id: :take_up(:pick), label: "Click to pick", keys: "p" },
  Command { id: :take_up(:cross), label: "Click to cross out", keys: "c" },
  Command { id: :undo, label: "Undo", keys: "mod+z" },
  Command { id: :redo, label: "Redo", keys: "mod+shift+z" },
  Command { id: :hint, label: "Hint", keys: "h" },
  Command { id: :help, label: "Help", keys: "?" },
]

pub view Help(on.close) {
  <dialog.Dialog class="help" aria-label="How to play" on.close={on.close()}>
    <header>
      <h2>"How to play"</h2>
      <button class="primary" on.click={on.close()}>"Got it"</button>
    </header>
    <ul>
      <li>
        "Each day the snail crawls exactly halfway toward one lettuce. Find out which. There’s one answer, and you never need to guess."
      </li>
      <li>
        "The quarter that it rests in is that day’s lettuce. The quarter within that is the day before’s, and so on down."
      </li>
      <li>
        "Choose a sighting in the diary to light it up. The snail was in one of the filled squares, so cross out any lettuce whose quarters have none."
      </li>
      <li>"What you rule out turns to bare soil in the other sightings, so come back to them."</li>
      <li>
        "Right-click crosses out, whichever tool you hold. In the diary, the arrow keys move, Enter marks and X crosses out."
      </li>
    </ul>
    <shortcuts.Sheet class="wide-only" commands={commands}/>
  </dialog.Dialog>
}
