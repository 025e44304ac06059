# Shake the Apple Tree

A web page with an orchard of fifteen seeded apple trees. Each tree has five ribboned branches, and
each branch has a rhythm of its own. Shake a bough at that rhythm, and that one branch swings wide
and drops its fruit, while a passing cyclist pulls up to catch it.

- **Drag any bough to and fro,** with a mouse or a finger. Slow heaves rock the trunk, quick shivers
  reach only the twigs, and the branches answer in between.
- **Or press Shake for me,** and move the slider. The chart above it remembers what each tempo did.
- **Find all five rhythms, and fill the basket.** The orchard keeps your best at each tree in the
  browser. Press `?` for help and the keys.

It's written in Stet, whose pages are experimental. It has been tried only in Chromium.

    stet run --watch                  # serves the page
    stet prove --thorough             # proves the rules
    stet test --thorough --scripts    # the page's tests need Chromium

## The rules

The simulation reports each pull and each landing to a ledger, which alone decides where an apple is
and what a limb carries. These are **proved** of the ledger, for any tree and any order of events:

- **An apple falls only when the pull on its stem exceeds a strength set by its ripeness,** and then
  it always does. A riper stem is always weaker, and none is too weak for its apple's own weight.
- **Each limb carries exactly the wood and the hanging fruit beyond it,** its own included, to the
  gram. Losing an apple never makes a limb heavier.
- **Hanging, falling and gathered apples add up to the original crop.** An apple goes through those
  three only in that order, and stays where it first landed.

Working out the pulls is **only tested,** as is the rest of the physics and all that the page shows:

- A stem's pull comes from gravity, the motion of its spur, its own swing, and knocks.
- A branch of twice the thickness bends a sixteenth as far, and a spur rises when its apple leaves.
- Heaves rock the trunk, and shivers reach only the twigs.
- On all fifteen trees, each branch has a rhythm that shakes down its fruit and no other's, though
  that fruit may knock more loose. Every rhythm can be found, every apple can be brought down, and
  the breeze alone drops none.
- The counts, the branches' figures, the chart, the records and parts of the picture are read back
  from the page. The tests run the code for sound, but nobody has listened to it.

## What was decided

- A rhythm is *found* when its branch swings well beyond the others for most of a second, or is the
  only one to shed four apples in a row. It doesn't count while you hold that branch itself.
- An apple is *gathered* once it's in the basket or has come to rest in the grass.
- A hand has limited strength, and no rhythm would loosen some green apples. So the apples that are
  left ripen as their branch, and then the whole tree, is thinned.
- Some branches answer poorly from their own bough. They all answer from the trunk.
- Each limb is a damped spring, and all are solved together as a linear system about the tree's
  resting shape. A branch's rhythm isn't stored: it comes from its thickness and its load.
- The rise of a relieved branch is exaggerated nine times, and apples are drawn larger than life.
  A branch that points straight up has nowhere to rise to.

## The code

It's all in site/src.

| Part | Files |
|-|-|
| The ledger and its proofs | apple, load, crop |
| Growing a tree | tree, grow, thicken |
| Physics | sway, inertia, sag, hand, body, apples |
| The game | harvest, ear, tempo, cyclist, branches, advice, litter, orchard |
| State and views | play, sound, app, stage, rhythm, figures, dialogs, help |
| Painting | camera, paint/ |

It uses Stet's look, icons, dialog, toasts, tooltips and shortcuts. It leaves extra/data_table,
since the branches are five live meters in the tree's own order, with nothing to sort or filter.
