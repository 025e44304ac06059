import widgets/toasts
import ./figures { BranchList, CropCount }
import ./rhythm { RhythmControls }
import ./stage { Stage }

view Page() {
  <main class="dark">
    <Stage/>
    <aside>
      <header><h1>"Shake the Apple Tree"</h1></header>
      <CropCount/>
      <RhythmControls/>
      <BranchList/>
    </aside>
    <toasts.ToastList/>
  </main>
}
