// The count of the crop, and the list of branches.
import icons { Icon }
import ./branches { Branch }
import ./ear { full_swing }
import ./play
import ./tempo { per_minute }

pub view CropCount() {
  live tally = play.harvest.crop.tally()

  <section class="counts" aria-label="The crop">
    <dl class="sum">
      <div><dt>"hanging"</dt><dd>"{@tally.hanging}"</dd></div>
      <div><dt>"falling"</dt><dd>"{@tally.falling}"</dd></div>
      <div><dt>"gathered"</dt><dd>"{@tally.gathered()}"</dd></div>
      <div><dt>"the crop"</dt><dd>"{play.harvest.crop.original_size}"</dd></div>
    </dl>
    <small class="landings">
      "{@tally.in_basket} in the basket · {@tally.in_grass} in the grass"
    </small>
  </section>
}

pub view BranchList() {
  live branches = play.harvest.branches()

  <section class="branch-list">
    <header>
      <h2>"Branches"</h2>
      <small>"{play.harvest.ear.found.size} of {@branches.size} rhythms found"</small>
    </header>
    <ul class="branches">
      for branch in @branches { <BranchRow branch={branch}/> }
    </ul>
  </section>
}

view BranchRow(branch: Branch) {
  live kilograms = (F64(branch.grams) / 1000.0).to_fixed(1)
  live centimeters = (branch.rise * 100.0).round().to_int_clamped()
  live swing = play.harvest.ear.swings()[Int(branch.ribbon)]
  live percent = (100.0 * @swing / full_swing).to_int_clamped(0, 100)

  <li style.color={branch.ribbon.color} class.alone={play.harvest.ear.soloist == branch.ribbon}>
    <strong>{branch.ribbon.label}</strong>
    <small>
      "{branch.hanging.with_noun("apple", "apples")} · {@kilograms} kg"
      if @centimeters > 0 { " · up {@centimeters} cm" }
    </small>
    if play.harvest.found_tempo(branch.ribbon) is some(notch) {
      <button
        class="found small"
        aria-label="{branch.ribbon.label}'s rhythm, {per_minute(notch)} a minute"
        on.click={play.set_notch(notch)}
      >
        <Icon name={icons.music}/>"{per_minute(notch)}"
      </button>
    }
    <div
      class="swing"
      role="meter"
      aria-label="{branch.ribbon.label} swing"
      aria-valuenow={@percent}
    >
      <div style.width="{@percent}%"></div>
    </div>
  </li>
}
