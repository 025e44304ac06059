// Shake the Apple Tree: the picture, the panel beside it, and the dialogs over them both.
import icons { Icon }
import widgets/shortcuts
import widgets/toasts
import widgets/tooltips
import ./apples
import ./crop
import ./dialogs { HarvestSummary, OrchardDialog, RoundSummary }
import ./ear
import ./figures { BranchList, CropCount }
import ./harvest
import ./help { HelpDialog }
import ./orchard
import ./play
import ./rhythm { RhythmControls }
import ./slip { OrderSlip }
import ./sound
import ./stage { Stage }

// No handler can take an apple off the tree, or land one, except through the simulation.
claim never uses crop.Crop.pull except [apples.Apples.swing]
claim never uses crop.Crop.gather except [apples.Apples.fall]
claim never uses apples.Apples.swing except [harvest.Harvest.step]

// Nor can one hand a tree another's rhythms.
claim never uses ear.Ear.remembering except [harvest.Harvest.next]

type Overlay = orchard | help

var overlay: Overlay? = none
var keyboard = shortcuts.Listener()

// Behind a dialog, a shake would spill apples unseen, and the pointer's release might be missed.
fn open(chosen: Overlay) {
  play.let_go()
  @overlay = chosen
}

fn press_key(event: KeyEvent) {
  sound.wake()
  shortcut = @keyboard.press(event, help.commands) else return
  match shortcut {
    :shake => if not event.repeat { play.toggle_steady_hand() }
    :slower => play.set_notch(play.notch - 1)
    :quicker => play.set_notch(play.notch + 1)
    :next_bough => play.next_grip()
    :orders => if not event.repeat { play.toggle_orders() }
    :orchard => open(:orchard)
    :sound => if not event.repeat { sound.toggle() }
    :help => open(:help)
  }
}

view Page() {
  <main
    class="dark"
    on.pointerdown={if not event.touch { sound.wake() }}
    on.pointerup={sound.wake()}
    on.keydown={press_key(event)}
  >
    <div class="scene">
      <Stage/>
      <OrderSlip/>
    </div>
    <aside>
      <Masthead/>
      <CropCount/>
      <RhythmControls/>
      <BranchList/>
    </aside>
    match @overlay {
      some(:orchard) => <OrchardDialog on.close={@overlay = none}/>
      some(:help) => <HelpDialog on.close={@overlay = none}/>
      none => {
        if play.summary == :of_harvest { <HarvestSummary/> }
        if play.summary == :of_round and play.harvest.round is some(round) {
          <RoundSummary round={round}/>
        }
      }
    }
    <toasts.ToastList/>
    <tooltips.Tooltips/>
  </main>
}

view Masthead() {
  <header class="masthead">
    <h1>"Shake the Apple Tree"</h1>
    <small class="tree-name">
      "{orchard.name_of(play.tree_number)} · tree {play.tree_number} of {orchard.tree_count}"
    </small>
    <div class="tools row">
      <button class="small" on.click={open(:orchard)}>
        <Icon name={icons.trees}/>"Orchard"
      </button>
      <button class="small" on.click={play.regrow()}><Icon name={icons.sprout}/>"Regrow"</button>
      <button class="small" on.click={play.toggle_orders()}>
        if play.takes_orders { "Pick freely" } else { "Take orders" }
      </button>
      <button
        class="small icon ghost end"
        aria-label="Sound"
        data-tip="Sound"
        aria-pressed={sound.is_on}
        on.click={sound.toggle()}
      >
        <Icon name={if sound.is_on { icons.volume_2 } else { icons.volume_x }}/>
      </button>
      <button class="small icon ghost" aria-label="Help" data-tip="Help" on.click={open(:help)}>
        <Icon name={icons.circle_question_mark}/>
      </button>
    </div>
  </header>
}
