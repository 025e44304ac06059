// The count of the crop, and the list of branches.
import ./branches { Branch }
import ./play

pub view CropCount() {
  live tally = play.harvest.crop.tally()

  <section aria-label="The crop">
    <dl class="sum">
      <div><dt>"hanging"</dt><dd>"{@tally.hanging}"</dd></div>
      <div><dt>"falling"</dt><dd>"{@tally.falling}"</dd></div>
      <div><dt>"gathered"</dt><dd>"{@tally.gathered()}"</dd></div>
      <div><dt>"the crop"</dt><dd>"{play.harvest.crop.original_size}"</dd></div>
    </dl>
  </section>
}

pub view BranchList() {
  live branches = play.harvest.branches()

  <section>
    <h2>"Branches"</h2>
    <ul class="branches">
      for branch in @branches { <BranchRow branch={branch}/> }
    </ul>
  </section>
}

view BranchRow(branch: Branch) {
  live centimeters = (branch.rise * 100.0).round().to_int_clamped()

  <li>
    <strong style.color={branch.ribbon.color}>{branch.ribbon.label}</strong>
    <small>
      "{branch.hanging.with_noun("apple", "apples")} · {(F64(branch.grams) / 1000.0).to_fixed(1)} kg"
      if @centimeters > 0 { " · up {@centimeters} cm" }
    </small>
  </li>
}
