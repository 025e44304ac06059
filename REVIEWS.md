# Reviews

## 2027-01-08, at b86a77d

One bug was found.

### Bug: a remembered rhythm can be another branch's, and its button spoils the order

**Input.** Open tree 4. Press Shake for me, and then the right arrow 50 times, four times a second.
Stop shaking, and press Take orders. The first order is White. Press White's tempo in the list of
branches, and run Shake for me for ten seconds.

**The right answer.** What the page calls White's rhythm loosens White's fruit while the rest barely
stirs, as SPEC.md says. Here that's about 76 a minute, which fills the order. The ticket has rhythms
remembered so that a player can use them on the next try.

**What it did.** The list shows both Gold 93 and White 93. White's button strips Gold, White keeps
all 8 of its apples, and the order reads "0 of 4, 8 strays". The caption contradicts the button:
"Gold is swinging, but White's rhythm is slower than this." After Regrow and a shake at 76, which
strips White, the list still says 93. Only leaving the tree or a reload clears it, with all the rest.

It needs no sweep. On a new tree 13, run Shake for me at 87 for ten seconds. The page announces both
"White's rhythm: 87" and "Violet's rhythm: 87". White loses all 7 of its apples, and Violet 1 of 9.

Both were seen in Chromium. Without the page, 120 sweeps (every tree, both ways, at a quarter of a
second to two seconds a notch) left 21 tempos that, on the regrown tree and from the starting grip,
shake off another branch's apples and none of their own. Finding a rhythm after its branch is bare
can do the same: tree 14's Blue is then kept as 83, which strips Violet.

### For the owner to decide

- **Should a tempo that loosens nothing be kept as a rhythm?** On tree 1, Shake for me at 62 says
  "White has caught the rhythm!" and keeps 62, though no apple falls and White's own is 74. Pink at
  101 is the same, where its own is 117. The sweeps left 32 more such tempos. README.md allows
  them, since they're within six notches and the first find stands, but their buttons are no use.
- **Should abrupt heaves at 60 a minute drop fruit?** On every laden tree they do, from some grip.
  From tree 3's trunk, four of Pink's apples fall, and the caption ends on "Slow heaves rock the
  trunk. Go quicker to wake a branch." The promise stops at 30, and none fell at 36, 45 or 54.

### Tried, with nothing wrong

- **In Chromium:** the keys while Help or a summary is open, a summary that opens during a drag or
  behind Help, letting go outside the picture, and Back and Forward. Announcements that are tapped,
  dismissed by keyboard or caught by a dialog. Two tabs saving at once, and full storage, where the
  page says that it couldn't save. Screens of 390 by 700, 800 by 380 and 568 by 280.
- **Without the page, on all fifteen trees:** repeated tugs, a tug that ends in Shake for me at 30,
  54 or 360, and abrupt shivers from 225 to 360. None dropped fruit from a laden tree. In each first
  order, from every limb and at eight tempos, no stray was seen to come from a knock's after-swing.
  In shakes near each rhythm, no apple stayed falling for much over three seconds.

## 2027-01-08, second review, at 5dd8a9c

Two more bugs were found. The one above is still open, and wasn't tried again.

### Bug: a wide, slightly arched shake is read at twice its tempo

**Input.** Open tree 1 on a touch screen of 390 by 700. Hold the trunk, and sweep a finger smoothly
100 pixels to each side, 93 times a minute, for ten seconds. Let the stroke arch as a thumb's does,
with its ends 30 pixels below its middle: x = 100 sin t and y = 30 sin² t.

**The right answer.** The page reads 93 shakes a minute and finds Blue's rhythm, as it does within
four seconds if the same stroke is straight. Finding rhythms by hand is what SPEC.md is about, and
README.md says that the caption tells whether the ordered branch's rhythm is quicker or slower.

**What it did.** It reads 185 to 191 throughout. Blue loses all nine of its apples, but its rhythm
is never found, and the caption says "Blue is swinging, but its own rhythm is slower than this."
The slider is left at 191 for Shake for me.

With orders, the caption points the wrong way. Take orders, and make the same stroke at 74. The page
reads about 147, and says "White is swinging, but Blue's rhythm is slower than this." Blue's is 93,
which is quicker.

Both were seen in Chromium. So was a mouse at 960 by 600, going 125 pixels each way with an arch of
40, where 117 was read rightly at first, and then as 227 to 240. Without the page, from the trunk,
a stroke like the finger's found none of the orchard's 75 rhythms, and a straight one found them
all. At that width, an arch of 25 pixels found 19, one of 20 found 61, and one of 15 found all 75.

### Bug: in a small window that's wider than it's tall, the tree disappears

**Input.** Open the page at 390 by 360, about what half of a phone's split screen gives, and press
Take orders. Or open it at 320 by 256, which is a screen of 1280 by 1024 zoomed to 400%.

**The right answer.** The tree can be seen and grabbed, and the order can be read, as at 390 by 391.
README.md says that "the order is in view on every screen".

**What it did.** In Chromium, the picture is 14 pixels wide at 390 by 360 and at 390 by 389, and
shows none of the tree. The order is cut down to scraps such as "rde", "Blu" and "ray". At 320 by
256 and 360 by 320, the picture has no width at all. At 500 by 480, it's 124 pixels wide.

### For the owner to decide

- **Should a key that's meant for Stop shaking be able to leave the tree?** A summary opens by
  itself with the focus on Next tree. So Space, pressed just then to stop shaking, skips the summary
  and forgets the tree's rhythms. Back doesn't return them. The stars are kept.
- **Should a screen reader hear the records?** In the orchard, a tree's button is named just "Round
  Pippin", without the "20 caught · 3 rhythms" and "9 of 9 stars" that it shows.
- **Should ending a heave or a shiver on a branch drop fruit from a laden tree?** Without the page,
  it does at some moments of the stroke. Stopping Shake for me at the page's first tempo, 54, on the
  tip of tree 4's Gold dropped five apples. Moving the slider straight from 23 to 360 on tree 8's
  Violet dropped one. So can a pointer that stops dead after a shiver. None fell with the hand on
  the trunk or a bough.
- **Is it a stray if a knock only helps it off?** README.md says that a knock never makes one. But
  take orders on tree 13, and run Shake for me at 156 from the trunk. One of Blue's apples is struck,
  comes off 0.65 seconds later and counts as a stray. In a copy of the rules that spared it the
  knock, it stayed on. That was so for 28 of 1,659 strays, and never for an order's only one.

### Tried, with nothing wrong

- **In Chromium:** the keys while the slider has the focus, and ten odd values of `?tree=`. Help at
  568 by 280, the orchard at 320 by 568, and a screen of 2560 by 1080. Thirty trips through the
  orchard, in which memory stayed level.
- **Without the page, on all fifteen trees:** shakes in circles, and wide ones that drift or go to
  one side only, were timed rightly. A press on a bough or a branch, from three tenths of the way
  out, never took the wrong branch. No apple left the picture. After 180 spells of random shaking,
  sweeps from the trunk always finished the round, the crop and the five rhythms. Going straight on
  to each order's own tempo earned nine stars in 284 of 300 rounds, and six in the rest.
