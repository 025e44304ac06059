// Shake the Apple Tree: the picture, the panel beside it, and the dialogs over them both.
import icons { Icon }
import widgets/toasts
import widgets/tooltips
import ./dialogs { OrchardDialog, SummaryDialog }
import ./figures { BranchList, CropCount }
import ./orchard
import ./play
import ./rhythm { RhythmControls }
import ./sound
import ./stage { Stage }

var is_in_orchard = false

view Page() {
  <main
    class="dark"
    on.pointerdown={sound.wake()}
    on.pointerup={sound.wake()}
    on.keydown={sound.wake()}
  >
    <Stage/>
    <aside>
      <Masthead/>
      <CropCount/>
      <RhythmControls/>
      <BranchList/>
    </aside>
    if @is_in_orchard {
      <OrchardDialog on.close={@is_in_orchard = false}/>
    } else if play.shows_summary {
      <SummaryDialog/>
    }
    <toasts.ToastList/>
    <tooltips.Tooltips/>
  </main>
}

view Masthead() {
  <header class="masthead">
    <h1>"Shake the Apple Tree"</h1>
    <small class="tree-name">
      "{orchard.name_of(play.tree_number)} · tree {play.tree_number} of {orchard.tree_count}"
    </small>
    <div class="tools row">
      <button class="small" on.click={@is_in_orchard = true}>
        <Icon name={icons.trees}/>"Orchard"
      </button>
      <button class="small" on.click={play.regrow()}><Icon name={icons.sprout}/>"Regrow"</button>
      <button
        class="small icon ghost end"
        aria-label="Sound"
        data-tip="Sound"
        aria-pressed={sound.is_on}
        on.click={sound.toggle()}
      >
        <Icon name={if sound.is_on { icons.volume_2 } else { icons.volume_x }}/>
      </button>
    </div>
  </header>
}
