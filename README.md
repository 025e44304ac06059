# Shake the Apple Tree

A web page with an orchard of fifteen seeded apple trees. Each tree has five ribboned branches, and
each branch has a rhythm of its own. Shake a bough at that rhythm, and that one branch swings wide
and drops its fruit, while a passing cyclist pulls up to catch it.

- **Drag any bough to and fro,** with a mouse or a finger. Slow heaves rock the trunk, quick shivers
  reach only the twigs, and the branches answer in between. A tug brings nothing down from a laden
  tree, but the way that the branch swings back hints at its rhythm.
- **Or press Shake for me,** and move the slider. The chart above it remembers what each tempo did.
- **Find all five rhythms, and fill the basket.** The orchard keeps your best at each tree in the
  browser. A tempo that you've found outlasts regrowing, and pressing it sets the slider. Press `?`
  for help and the keys.
- **Or press Take orders,** and loosen just the branch that the cyclist asks for, to earn stars.

It's written in Stet, whose pages are experimental. It has been tried only in Chromium.

    stet run --watch                  # serves the page
    stet prove --thorough             # proves the rules
    stet test --thorough --scripts    # the page's tests need Chromium

## The rules

### Shaking by hand

- **An arched stroke is timed as a straight one is,** at any width. It may arch either way, by up
  to a third as far as it goes to each side. One that arches further may be misread.

### Orders

- **Starting.** The page opens in free picking. Take orders, or `T`, regrows the tree and starts a
  round, and Pick freely, or `T` again, regrows it without one. While taking orders, Regrow, Try
  again and going to another tree each start a new round.
- **Each tree has three orders,** always the same, for 4, 5 and 6 apples from different branches,
  which never come in order of tempo. One is open at a time, with no time limit.
- **An apple belongs to the order that's open when its stem breaks.** From that order's branch, it
  counts when it lands in the basket, if the order is still open. Shaken off a branch that no order
  so far has named, it's a *stray* at once. Any other, such as one that's knocked off, is neither.
- **An order is *filled* when its count reaches what it asks.** It's *missed* as soon as its count,
  its own falling apples and those hanging on its branch add up to less, even as it opens.
- **A filled order earns a star,** another if it had no strays, and another if none of the apples
  that it counted came off while the hand held their branch. A missed one earns none.
- **While an order is open,** the cyclist waits beneath its branch and goes after its apples alone.
  The order is in view on every screen, and its branch is marked. The caption never urges another
  branch on, and when one answers, it says whether the ordered one's rhythm is quicker or slower.
- **Shortly after the third order closes,** the hand lets go and a summary appears. If the tree is
  bare too, that's the only one. The orchard keeps the best finished round at each tree.
- **Orders change no tree,** and on every tree Shake for me can earn all nine stars.

### Remembered rhythms

- **A found rhythm is shown as its branch's own tempo under the full crop,** to the nearest notch,
  whatever tempo found it. That's what is announced, listed and set by its button.
- **A rhythm that's found stays found when the same tree regrows,** by Regrow, Try again, Take
  orders or Pick freely. It keeps its tempo, counts in the list of branches, the harvest's summary
  and the tree's record, and isn't announced again. The chart still starts empty.
- **No tree shows another's.** Going to another tree, or a reload, forgets them all.
- **A regrown tree plays just as a new one does.** The same shaking loosens the same apples, and
  earns the same stars.
- **Each found tempo in the list is a button,** which sets the slider straight to it. It doesn't
  start or stop the shaking, or change the grip.

### Announcements

- **Found rhythms and closed orders are announced one at a time,** in order, on every screen.
- **Opening a summary, or regrowing, clears any that are left.**

### The keyboard and screen readers

- **When either summary opens, Space and Enter do nothing** until you've moved to one of its
  buttons. Tab reaches them, and Escape closes it.
- **A tree's button in the orchard is read with its name first,** and then all of its record.

### Windows

- **In every window from 320 by 256 up,** the picture is at least 150 pixels each way, the caption
  hides neither the branches nor the basket, and the open order can be read whole. Every control
  can be reached, by scrolling the panel or a dialog if need be.
- **The caption lies on the grass of a large picture,** and has a strip below a smaller one.

### Proved

These hold for any tree and any order of events. The simulation reports each pull and each landing
to a *ledger*, which alone decides where an apple is and what a limb carries. It runs in *ticks*,
120 to a second.

- **An apple falls only when the pull on its stem exceeds a strength set by its ripeness,** and then
  it always does. A riper stem is always weaker, and none is too weak for its apple's own weight.
  Nothing but the simulation can pull on a stem, and it does so in every tick. Unless a falling
  apple is touching it, an apple's pull comes from just its own mass, its own swing and the motion
  of the spot that it hangs from.
- **Each limb carries exactly the wood and the hanging fruit beyond it,** its own included, to the
  gram. Losing an apple never makes a limb heavier. The ledger has the same limbs and apples as the
  tree, and after every tick the limbs' inertia and sag are worked out from the fruit that's left.
- **Hanging, falling and gathered apples add up to the original crop.** An apple never goes back a
  stage, ripens only on the tree, and stays where it was first gathered. One that's marked as
  bruised never goes into the basket. That touching the grass marks it, and that falling apples land
  at all, is only tested.
- **A branch's rhythm is found only at a tempo within six notches of its own,** which is about a
  fifth, and only with the hand on another limb. Its own is the one that it has at that moment,
  which quickens as it loses fruit. That rhythms get found at all is only tested.
- **A rhythm that's found stays found for the rest of the harvest,** and isn't found again.
- **A found rhythm's tempo is the one that its branch had when the harvest began.** No shaking and
  no fall can change it, and a rhythm that isn't found has none.
- **A regrown tree starts with exactly the rhythms found so far, and another tree with none.** In
  all else it starts just as a new one does. That it goes on to play alike is only tested.
- **An order's count and strays are exactly the apples that the rules above describe.** No fall is
  overlooked, and only apples in the basket are counted.
- **No apple is scored twice, and a closed order never changes.** An order is open just for as long
  as it isn't filled and still could be, and it earns its stars as above. Adding up the stars of a
  round, or of the orchard, is only tested.
- **A new result never lowers a best,** of apples, rhythms or stars, at any tree. That a best is no
  more than was earned is only tested.

The proofs stop short of these:

- **The physics.** They say which values go into its formulas, and not that the formulas are right.
  They don't cover when two apples touch, how hard a knock is, whether the limbs move by their
  inertia and sag, or what a branch's own rhythm is.
- **What the rules for rhythms and orders are told.** They take on trust the hand's tempo, which
  branch it holds, which branch an apple is from, whether it was knocked off, and that a tick's
  falls are scored before its landings.
- **The page.** What it shows and announces, that its buttons regrow a tree as above, and that
  records are saved in the browser and read back, are only tested.
- **A panic.** Indexes are checked at run time, and so is that a new tree has all its fruit and
  lists each limb after its parent.

### Only tested

These are tested on all fifteen trees:

- **The formulas.** At every tick of a whole harvest, two models written apart from the simulation
  check it. One works out each stem's pull from the motion that's seen, knocks included, and agrees
  on every fall and every hold. The other checks each limb against Newton's law, with the fruit that
  the ledger has at that moment.
- **Each branch has a rhythm that loosens its fruit while the rest barely stirs.** With the steady
  hand on a laden tree, no other branch's fruit is shaken off, though some may be knocked off. The
  other tips swing under 0.45 as far as its own, and under 16 cm each way. That holds from the trunk
  and from every bough, held four fifths of the way out, except for tree 7's Violet from its own.
- **One tug drops no fruit from a laden tree at rest.** That's tried with a full pull both ways,
  from three grips on each limb that can be held, and with random grips, directions, distances and
  lengths. The hold ends by letting go, or by Shake for me at its slowest. Near a branch's rhythm,
  Shake for me goes on to drop fruit, and the swing that's left from the tug can add to that.
- **A branch that's let go from a full pull near its tip swings three times,** at about its own
  rhythm. The third swing is typically 7 cm from side to side, and over 1.2 cm on the stiffest.
- **Heaves of 30 a minute or slower drop no fruit from a laden tree at rest, however abrupt.**
  That's tried at 24 and 30 from both ends of each limb that can be held, where they rock the trunk
  as smooth ones do. It's also tried with wide and arched strokes, and with random grips, tempos,
  uneven strokes, tremors and endings.
- **Every rhythm can be found by hand from the trunk,** with smooth strokes or abrupt ones. Within
  eight seconds it's found, and three of its branch's apples are down. A stroke of two meters each
  way, with a full arch up or down, finds it within ten.
- **Slow heaves rock the trunk, and quick shivers reach only the twigs.** That's tried at 23 and 28
  shakes a minute, and at 220, 303 and 360, with the steady hand and a smooth pointer, from the
  lowest and highest grip on the trunk, each bough and each branch. A heave from a branch rocks the
  trunk much less. In a shiver, no tip of those limbs swings 3.5 cm. Neither drops any fruit from a
  laden tree, but both can once thinning has ripened it.
- **A relieved branch rises.** Each fall leaves its own spur higher than it was. Stripping a branch,
  whichever others are bare, lifts the places where its fruit hung, on average. It lifts the tip
  too, by over 5 mm if that's over half a meter out from the fork. A tip within 2 cm of straight
  above its fork has nowhere to rise to, and may dip by under half a millimeter.
- **Losing fruit elsewhere can lower a branch,** since the trunk leans away from the lighter side.
  That leaves a bare branch at most 2 cm lower than under the full crop. On bare trees it sinks
  Violet on tree 4, White and Violet on tree 9, and Gold on tree 14.
- **A tempo that's shown for a branch brings down that branch's fruit on the regrown tree,** from
  the trunk, and no two branches show the same. That's tried after random play and random sweeps.
  Tree 4's Violet sheds just one apple at its tempo, and two tempos drop one of another branch's.
- **A rhythm is only found within a quarter of the rate at which its branch then rings** when it's
  tapped, however the hand changes its grip and tempo. The chart's bar for a tempo is about what
  that tempo does to a tree at rest, though a swing from before can add a sixth of a full bar.
- **Once the cyclist has stood still for a second, she and her basket are in the picture.** With the
  steady hand going through the tempos, she catches seven apples in eight over the whole orchard.
- **The score of a round.** At every tick of four random rounds on each tree, a model written apart
  from the scoring agrees on each order's figures and on each closing.
- **Orders change no tree.** Under random shaking, the same stems break in the same ticks as in free
  picking, and the limbs bend alike.
- **A regrown tree plays as a new one does.** Under the same shaking, with orders or without, its
  limbs, apples, cyclist and score are the same in every tick.
- **Shake for me earns all nine stars,** from the grip that the page starts with, in ten seconds at
  each ordered branch's own tempo. That's tried after five different waits. One blind sweep of the
  slider, up or down, earns at most five. No tree's orders are in order of tempo.
- Every rhythm can be found, every apple can be brought down, and the breeze alone drops none.

These are tested on a tree or two:

- A branch of twice the thickness bends a sixteenth as far.
- After three shakes, a stroke is timed to within a notch. That's tried with random widths from
  4 cm to 20 m each way, slants, arches and tempos, and with circles and shakes after a long drag.
- The tree, the slider, Shake for me and Next bough are in view without scrolling, on phones and
  tablets of fourteen sizes, either way up. So is the open order, which lies over none of them.
- The rules for windows hold at 150 sizes from 320 by 256 to 1400 by 1000, with a short caption and
  with the longest, which doesn't move the tree. Reaching the controls is tried in four small ones.
- The cyclist doesn't stir for strays, and the caption changes in the frame that the order does.
- Each way of regrowing keeps the rhythms, and their buttons work by pointer and by keyboard.
- Space and Enter change nothing at either summary, whether it opens by itself, with Space held or
  from behind the help.
- Each button's spoken name has all the words that it shows. No real screen reader has been tried.
- Announcements show in order and never two at once, and a summary or regrowing clears the rest.
- The counts, the branches' figures, the chart, the open order, the summaries, the records and parts
  of the picture are read back from the page. The tests run the code for sound, but nobody has
  listened to it.

## What was decided

By the owner:

- A bare branch may end up to 2 cm lower than it began.
- A branch need not answer from every grip, so long as it answers from the trunk.
- Once thinning has ripened fruit, a heave, a shiver or a tug may drop it.
- Twigs may bend as far as they do. At a quick branch's rhythm, that's 2 to 3 radians.
- A reload, or going to another tree, starts the harvest afresh and keeps only the records.
- The hand *holds* a branch only until it lets go. What the leftover swing drops costs no star.
- Abrupt heaves of about 60 a minute may drop fruit, even from a laden tree.
- Suddenly ending a heave or a shiver while holding a branch itself may drop fruit.
- An apple that comes off a moment after a knock is shaken off, and may be a stray.
- Announcements may trail the play.

In building it:

- A rhythm is *found* when its branch swings well beyond the others for most of a second, or is the
  only one to shed four apples in a row. It doesn't count while you hold that branch itself, or
  unless the tempo is within six notches of the slider, about a fifth, of the branch's own rhythm.
- The caption counts remembered rhythms as found. It compares the hand's tempo with the one that a
  branch has now, which is quicker than the listed one once the branch has lost fruit.
- Each announcement shows for three seconds, or for as long as it's pointed at, and its × brings on
  the next. Going to another tree clears them too. Chimes don't wait for their announcements.
- The chart credits a tempo only with branches that are swinging in time with it, so a bar takes a
  few beats to appear.
- An apple is *gathered* once it's in the basket or has come to rest in the grass. One that has
  touched the grass can't be caught on the bounce.
- An apple that's still bouncing is *falling*, so an order that it dooms is missed once it rests.
- After Stay here, the page is still taking orders, with none open. The round's stars stand, Regrow
  starts a new round, and picking the tree bare brings the usual summary of the harvest.
- A round is recorded as its third order closes, even if it earned no star.
- If another branch answers at the ordered one's very tempo, the caption says that instead.
- Near the edge of the picture, the cyclist pulls up with her back to the trunk, and stops no
  further out than her basket fits. Her front wheel may be cut off there.
- A hand has limited strength, and no rhythm would loosen some green apples. So the apples that are
  left ripen as their branch, and then the whole tree, is thinned.
- A person's pull takes most of a second to reach the tree, until they've made one whole shake at
  over 60 a minute. From then on it follows the pointer at once, for as long as they keep that up.
  That's also where the caption stops calling it a heave. It costs a rhythm about half a second.
- However a hold on a branch ends, the hand's force fades over about one of that branch's swings,
  and a little longer after a hard pull. On the trunk or a bough, it takes a fifth of a second.
- A hand twists a branch with at most 200 newton meters, or a shiver would strip a stiff one.
- Each limb is a damped spring, and all are solved together as a linear system about the tree's
  resting shape. A branch's rhythm is worked out from its thickness and the load that it has now.
- The rise of a relieved branch is exaggerated nine times, and apples are drawn larger than life.

## The code

It's all in site/src.

| Part | Files |
|-|-|
| The ledger and its proofs | apple, load, crop |
| Orders and their proofs | order, round |
| The models that audit a harvest | stem_audit.tests, limb_audit.tests, scoring.tests |
| Growing a tree | tree, grow, thicken |
| Physics | sway, inertia, sag, hand, release, body, apples |
| The game | harvest, ear, tempo, cyclist, branches, advice, litter, orchard |
| State and views | play, announcements, sound, app, stage, slip, rhythm, figures, dialogs, help |
| Painting | camera, paint/ |

It uses Stet's look, icons, dialog, toasts, tooltips and shortcuts. It leaves extra/data_table,
since the branches are five live meters in the tree's own order, and a round's summary is three
results in theirs, with nothing to sort or filter.
