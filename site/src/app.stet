import ./figures { BranchList, CropCount }
import ./stage { Stage }

view Page() {
  <main class="dark">
    <Stage/>
    <aside>
      <header><h1>"Shake the Apple Tree"</h1></header>
      <CropCount/>
      <BranchList/>
    </aside>
  </main>
}
