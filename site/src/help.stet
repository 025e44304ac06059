// The keyboard's commands, and the dialog that explains them and the tree.
import widgets/dialog
import widgets/shortcuts { Command }

pub type Shortcut = shake | slower | quicker | next_bough | orders | orchard | sound | help

pub const commands: List<Command<Shortcut>> = [
  Command { id: :shake, label: "Start or stop shaking", keys: "s" },
  Command { id: :slower, label: "Slower", keys: "left" },
  Command { id: :quicker, label: "Quicker", keys: "right" },
  Command { id: :next_bough, label: "Move to the next bough", keys: "b" },
  Command { id: :orders, label: "Take orders, or pick freely", keys: "t" },
  Command { id: :orchard, label: "Open the orchard", keys: "o" },
  Command { id: :sound, label: "Sound on or off", keys: "m" },
  Command { id: :help, label: "Show this help", keys: "?" },
]

pub view HelpDialog(on.close) {
  <dialog.Dialog class="help" aria-label="How to shake a tree" on.close={on.close()}>
    <header>
      <h2>"How to shake a tree"</h2>
      <button class="ghost" on.click={on.close()}>"Close"</button>
    </header>
    <p>
      <strong>"Find a rhythm. "</strong>
      "Drag a bough to and fro, or press Shake for me and move the slider. "
      "At just the right tempo, one branch swings wide while the rest barely stirs. "
      "The chart remembers what each tempo did. "
      "A rhythm that you've found stays in the list of branches when the same tree regrows. "
      "Press its tempo there to set the slider to it."
    </p>
    <p>
      <strong>"Follow it. "</strong>
      "Red apples drop at a lighter pull than green ones. "
      "As a branch loses fruit it rises, its rhythm quickens, and the rest of its apples ripen."
    </p>
    <p>
      <strong>"Fill the basket. "</strong>
      "When just one laden branch is swinging, the cyclist pulls up beneath it. "
      "Shake them all at once, and she rides on by."
    </p>
    <p>
      <strong>"Take orders. "</strong>
      "The cyclist asks for 4, then 5, then 6 apples, each lot from one marked branch. "
      "They count when they land in her basket, and an order is missed once too few are left. "
      "An apple that's shaken off a branch she hasn't yet asked for is a stray, "
      "but one that's knocked off isn't."
    </p>
    <p>
      <strong>"Earn stars. "</strong>
      "A filled order earns a star, another if it had no strays, "
      "and another if none of the apples that it counted came off while you held their own branch."
    </p>
    <shortcuts.Sheet commands={commands}/>
  </dialog.Dialog>
}
