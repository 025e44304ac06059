# Shake the Apple Tree

This is a web page where you shake apple trees for their fruit. Each of its fifteen seeded trees has
five ribboned branches, and each branch has a rhythm of its own. Shake a bough at that rhythm, and
that branch swings wide and drops its apples, while a passing cyclist pulls up to catch them.

It's written in Stet, whose pages are experimental, and has been tried only in Chromium.

## Bring down one branch's fruit

Run this in the project's folder, and open the address that it prints.

    stet run --watch

1. Press the right arrow eleven times. The tempo goes from 54 to 74 shakes a minute.
2. Press **Shake for me**. In about four seconds the page says "You found White's rhythm: 74 a
   minute."
3. Watch all nine of White's apples fall. They knock down a few of Violet's on the way, and the
   other three branches lose none.

You can also drag any bough to and fro, with a mouse or a finger. Find the other four rhythms, or
press **Take orders** to earn stars. Press `?` for help and the keys.

## The rules

Three rules always hold:

- An apple falls only when the pull on its stem exceeds a strength set by its ripeness.
- Each limb carries exactly the wood and the hanging fruit beyond it.
- Hanging, falling and gathered apples add up to the original crop.

Below, a tree is *laden* while it has its full crop, and a *notch* is one step of the tempo slider.

### Limbs and fruit

- Each limb is a damped spring, and all are solved together as a linear system about the tree's
  resting shape. A branch of twice the thickness bends a sixteenth as far, and twigs may bend by 2
  to 3 radians at a quick branch's rhythm.
- No rhythm would loosen some green apples, so those that are left ripen as their branch, and then
  the whole tree, is thinned. Every apple can be brought down, but the breeze alone drops none.
- An apple is *falling* until it's in the basket or at rest in the grass, and is then *gathered*.
  One that has touched the grass can't be caught on the bounce.
- Each fall leaves its own spur higher, and stripping a branch lifts the places where its fruit
  hung, on average. Its tip rises too, by over 5 mm if it's over half a meter out from the fork. A
  tip within 2 cm of straight above its fork may dip by under half a millimeter.
- The trunk leans away from its lighter side, which can leave a bare branch up to 2 cm lower than it
  began. On bare trees, that sinks Violet on tree 4, White and Violet on 9, and Gold on 14.
- A branch's rise is exaggerated nine times, and apples are drawn larger than life.

### Shaking

- Slow heaves rock the trunk, though much less from a branch. Quick shivers reach only the twigs,
  and swing no tip of the trunk, a bough or a branch by 3.5 cm.
- A laden tree at rest loses no fruit to one tug, a shiver, or heaves of 30 a minute or slower,
  however abrupt. Any of them may drop fruit once thinning has ripened it. So may abrupt heaves of
  about 60 a minute, and suddenly ending a heave or a shiver while you hold a branch itself.
- A branch that's let go from a full pull near its tip swings three times, at about its own rhythm.
  The third swing is typically 7 cm from side to side, and always over 1.2 cm. If Shake for me
  takes over near that rhythm, the leftover swing can add to what it drops.
- A stroke is timed to within a notch after three shakes, at any width. It may arch either way by a
  third as far as it goes to each side, and may be misread if it arches further.
- Your pull takes most of a second to reach the tree, which costs a rhythm about half a second. Once
  you've made a whole shake at over 60 a minute, it follows at once for as long as you keep that up,
  and the caption stops calling it a heave.
- A hand's strength is limited, and it twists a branch with at most 200 newton meters. However a
  hold ends, its force fades over a fifth of a second on the trunk or a bough. On a branch that
  takes about one swing, and a little longer after a hard pull.

### Rhythms

- A branch's rhythm comes from its thickness and its load, so it quickens as fruit falls.
- On a laden tree, Shake for me can loosen each branch's fruit and no other's, though some may be
  knocked off. The other tips swing under 0.45 as far, and under 16 cm each way. A branch must
  answer from the trunk, but need not from every grip. Each answers from four fifths of the way out
  on any bough, except for tree 7's Violet on its own.
- A rhythm is *found* when its branch swings well beyond the others for most of a second, or is the
  only one to shed four apples in a row. The hand must be on another limb, and within six notches,
  or about a fifth, of the rhythm that the branch has at that moment.
- Every rhythm can be found by hand from the trunk. Eight seconds of smooth or abrupt strokes find
  it and bring down three apples, and wide, arched strokes find it within ten.
- A found rhythm is announced once, and is always shown as its branch's tempo on the laden tree, to
  the nearest notch. The caption goes by the branch's present rhythm, which may be quicker.
- No two branches show the same tempo, and each tempo loosens its branch from the trunk of the
  regrown tree. Tree 4's Violet sheds just one apple, and two tempos drop one of another branch's.
- Each found tempo is a button that sets the slider. It doesn't start or stop the shaking, or change
  the grip.
- The chart's bar for a tempo is about what that tempo does to a tree at rest, though an earlier
  swing can add a sixth of a full bar. It credits only branches that swing in time with the hand, so
  a bar takes a few beats to appear.

### Regrowing

- Regrow, Try again, Take orders and Pick freely each regrow the tree. It then plays just as a new
  one does, with an empty chart, except that its found rhythms stay found. They count in the list of
  branches, the caption, the harvest's summary and the tree's record.
- Going to another tree, or reloading, starts afresh and keeps only the records.

### Orders

- The page opens in free picking, and `T` or the button goes between that and taking orders. While
  you take orders, regrowing or going to another tree starts a new round.
- Each tree always has the same three orders, for 4, 5 and 6 apples from different branches, never
  in order of tempo. One is open at a time, with no time limit.
- An apple belongs to the order that's open when its stem breaks. If it's from that order's branch,
  it counts when it lands in the basket, so long as the order is still open.
- An apple that's shaken off a branch that no order so far has named is a *stray* at once. One
  that's knocked off isn't, but one that comes off a moment after a knock counts as shaken off.
- An order is *filled* when its count reaches what it asks. It's *missed* as soon as its count, its
  own falling apples and those hanging on its branch add up to less, even as it opens.
- A missed order earns no star. A filled one earns one, another if it had no strays, and another if
  none of the apples that it counted came off while the hand held their branch. What the leftover
  swing drops after you let go costs no star.
- The ordered branch is marked, and the caption never urges another on. When another answers, it
  says whether the ordered one's rhythm is quicker, slower or at this very tempo.
- Orders change no tree, so the same shaking loosens the same apples as in free picking.
- On every tree, Shake for me earns all nine stars from the starting grip, in ten seconds at each
  ordered branch's tempo. One blind sweep of the slider earns at most five.

### The cyclist

- She pulls up when one laden branch swings alone, and goes after falling apples. While an order is
  open, she waits beneath its branch and goes after its apples alone.
- Once she has stood still for a second, she and her basket are in the picture. Near its edge she
  stops with her back to the trunk, and her front wheel may be cut off.

### Summaries, records and announcements

- Shortly after the third order closes, or the last apple is gathered in free picking, the hand lets
  go and a summary appears. A round that leaves the tree bare has only its own.
- After Stay here, the page is still taking orders, with none open. The round's stars stand, and
  picking the tree bare brings the harvest's summary.
- The browser keeps your best catch, rhythms and finished round at each tree. A round is recorded as
  its third order closes, even if it earned no star.
- Found rhythms and closed orders are announced one at a time, in order, so they may trail the play,
  though their chimes don't. Each shows for three seconds, or for as long as it's pointed at, and
  its × brings on the next. A summary, regrowing or going to another tree clears the rest.

### The keyboard, screen readers and windows

- When a summary opens, Space and Enter do nothing until Tab has reached a button. Escape closes it.
- Each button's spoken name has all the words that it shows, and a tree's begins with its name.
- In every window from 320 by 256 up, the picture is at least 150 pixels each way, the caption hides
  neither the branches nor the basket, and the open order can be read whole. Every control can be
  reached, by scrolling if need be.
- The caption lies on the grass of a large picture, and has a strip below a smaller one.

## What is proved

The simulation runs in *ticks*, 120 to a second. It reports each pull and landing to a *ledger*,
which alone decides where an apple is and what a limb carries. These hold for any tree and any order
of events:

- **Falls.** A stem breaks exactly when it's pulled beyond its strength. A riper one is always
  weaker, and none is too weak for its apple's weight. Only the simulation pulls on stems, and it
  does so in every tick. Unless a falling apple is touching it, an apple's pull comes from just its
  mass, its swing and the motion of its spur.
- **Loads.** They're exact to the gram, with the limb's own wood and fruit, and no fall makes a limb
  heavier. The ledger has the tree's limbs and apples, and after every tick the limbs' inertia and
  sag are worked out from the fruit that's left.
- **The crop.** The counts add up. An apple never goes back a stage, ripens only on the tree, and
  stays where it was first gathered. One that's marked as bruised never goes into the basket.
- **Rhythms.** One is found only within its six notches, with the hand on another limb. It then
  stays found, isn't found again, and has the tempo that its branch began with. Others have none.
- **Regrowing.** A regrown tree starts with exactly the rhythms found so far, and another tree with
  none. Nothing else is carried over.
- **Orders.** An order's count, strays, closing and stars follow the rules above. No fall is
  overlooked, no apple is scored twice, and a closed order never changes.
- **Records.** A new result never lowers a best, at any tree.

The proofs say which values go into the physics, and not that its formulas are right or that the
limbs move by them. They take on trust the hand's tempo, the branch that it holds, a branch's own
rhythm, the branch that an apple is from, whether and how hard it's knocked, and that a tick's falls
are scored before its landings. They don't rule out a panic, since indexes, a new tree's fruit and
the order of its limbs are checked at run time.

## What is only tested

Nothing else is proved. That includes all that the page shows and saves, that touching the grass
bruises an apple, that apples land and rhythms get found at all, how a regrown tree goes on to play,
that a round's and the orchard's stars add up, and that a best is no more than was earned.

- **Models** that are written apart from the code check every tick on all fifteen trees. Through a
  whole harvest, one works out each stem's pull from the motion that's seen, and another holds each
  limb to Newton's law. A third scores four random rounds on each tree.
- **Shaking, rhythms, rising, regrowing and orders** are tried on all fifteen trees, with chosen and
  random grips and tempos. A rhythm is only found within a quarter of the rate at which its branch
  rings when tapped. As the steady hand sweeps the orchard, the cyclist catches seven apples in
  eight.
- **Thickness and the timing of strokes** are tried on one tree, with strokes from 4 cm to 20 m each
  way, circles, and shakes after a long drag.
- **The page** is read back on a few trees: its figures, chart, captions, announcements, summaries,
  records and keys, and parts of the picture. The example above is one of these tests.
- **Windows** are tried at 150 sizes up to 1400 by 1000, where the longest caption doesn't move the
  tree, and reaching the controls at four small ones. On phones and tablets of fourteen sizes,
  either way up, the tree, the order and the shaking controls are in view without scrolling.

Nobody has listened to the sound, or tried a real screen reader. These commands run all the checks,
and the second needs Chromium:

    stet prove --thorough
    stet test --thorough --scripts

## The code

The code is in site/src, and `Harvest.step` in harvest.stet lists the stages of a tick.
site/layout.css says which layout each window gets, and why.

| Part | Files |
|-|-|
| The ledger and its proofs | apple, load, crop |
| Orders and their proofs | order, round |
| Growing a tree | tree, grow, thicken, dice |
| Physics | plane, sway, inertia, sag, hand, release, body, apples |
| The game | harvest, happening, ear, tempo, cyclist, tactics, branches, advice, litter, orchard |
| State and views | play, announcements, sound, app, stage, slip, rhythm, figures, dialogs, help |
| Painting | camera, paint/ |

A module's own tests are beside it. The other .tests files are named for their subjects.

| Subject | Files |
|-|-|
| Shaking | tugging, heaving, shivering, shaking, arching |
| Rhythms | finding, chart, tempo_buttons, regrowing |
| Orders and their results | ordering, summaries, records |
| Using the page | keyboard, screen_readers, windows |
| The models | stem_audit, limb_audit, scoring |
| Steps that tests share | harvest_steps, page_steps, swing_gauge |

The page uses Stet's look, icons, dialog, toasts, tooltips and shortcuts. It leaves
extra/data_table, since the five branches and a round's three results each have a fixed order, with
nothing to sort or filter.
