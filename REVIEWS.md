# Reviews

## 2027-01-08, at b86a77d

One bug was found.

### Bug: a remembered rhythm can be another branch's, and its button spoils the order

**Input.** Open tree 4. Press Shake for me, and then the right arrow 50 times, four times a second.
Stop shaking, and press Take orders. The first order is White. Press White's tempo in the list of
branches, and run Shake for me for ten seconds.

**The right answer.** What the page calls White's rhythm loosens White's fruit while the rest barely
stirs, as SPEC.md says. Here that's about 76 a minute, which fills the order. The ticket has rhythms
remembered so that a player can use them on the next try.

**What it did.** The list shows both Gold 93 and White 93. White's button strips Gold, White keeps
all 8 of its apples, and the order reads "0 of 4, 8 strays". The caption contradicts the button:
"Gold is swinging, but White's rhythm is slower than this." After Regrow and a shake at 76, which
strips White, the list still says 93. Only leaving the tree or a reload clears it, with all the rest.

It needs no sweep. On a new tree 13, run Shake for me at 87 for ten seconds. The page announces both
"White's rhythm: 87" and "Violet's rhythm: 87". White loses all 7 of its apples, and Violet 1 of 9.

Both were seen in Chromium. Without the page, 120 sweeps (every tree, both ways, at a quarter of a
second to two seconds a notch) left 21 tempos that, on the regrown tree and from the starting grip,
shake off another branch's apples and none of their own. Finding a rhythm after its branch is bare
can do the same: tree 14's Blue is then kept as 83, which strips Violet.

### For the owner to decide

- **Should a tempo that loosens nothing be kept as a rhythm?** On tree 1, Shake for me at 62 says
  "White has caught the rhythm!" and keeps 62, though no apple falls and White's own is 74. Pink at
  101 is the same, where its own is 117. The sweeps left 32 more such tempos. README.md allows
  them, since they're within six notches and the first find stands, but their buttons are no use.
- **Should abrupt heaves at 60 a minute drop fruit?** On every laden tree they do, from some grip.
  From tree 3's trunk, four of Pink's apples fall, and the caption ends on "Slow heaves rock the
  trunk. Go quicker to wake a branch." The promise stops at 30, and none fell at 36, 45 or 54.

### Tried, with nothing wrong

- **In Chromium:** the keys while Help or a summary is open, a summary that opens during a drag or
  behind Help, letting go outside the picture, and Back and Forward. Announcements that are tapped,
  dismissed by keyboard or caught by a dialog. Two tabs saving at once, and full storage, where the
  page says that it couldn't save. Screens of 390 by 700, 800 by 380 and 568 by 280.
- **Without the page, on all fifteen trees:** repeated tugs, a tug that ends in Shake for me at 30,
  54 or 360, and abrupt shivers from 225 to 360. None dropped fruit from a laden tree. In each first
  order, from every limb and at eight tempos, no stray was seen to come from a knock's after-swing.
  In shakes near each rhythm, no apple stayed falling for much over three seconds.
