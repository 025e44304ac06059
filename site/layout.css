/* All that depends on the window's size. A window gets one frame, one order for its panel and one
   spacing, and within each of those choices no two queries overlap. Then the caption and the panel
   fit the room that they were given. A rem is 16 pixels, and a square window counts as portrait. */

main { display: grid; height: 100dvh }

.scene {
  container: scene / size;
  display: grid;
  grid-template: "picture" minmax(0, 1fr) "caption" "order" / minmax(0, 1fr);
}
.stage { grid-area: picture }
.caption { grid-area: caption }
.order { grid-area: order }

aside {
  container: panel / inline-size;
  display: grid;
  grid-template-columns: minmax(0, 1fr);
  align-content: start;
  padding-inline: 1.25rem;
  overflow-y: auto;
  scroll-padding-block: 0.5rem;
}
.masthead { grid-area: title }
.counts { grid-area: counts }
.rhythm { grid-area: controls }
.branch-list { grid-area: branches }

/* 1. The frame
   56rem: An upright window this narrow would have only a thin strip of picture beside the panel.
   35rem: A picture of 16rem leaves 19rem for the panel. Any narrower, and both have to give way.
   26rem: Stacked, the picture is 166 pixels high here, and would soon be under the least of 150. */

/* Beside: the panel is at the right, and narrows before the picture goes under 16rem. */
@media (orientation: landscape) and (width > 35rem), (orientation: portrait) and (width > 56rem) {
  main { grid-template-columns: minmax(16rem, 1fr) minmax(0, 23.5rem) }
}

/* Stacked: the panel is below the picture, and scrolls while the tree stays in view. */
@media (orientation: portrait) and (width <= 56rem) and (height > 26rem) {
  main { grid-template: min(108vw, 56dvh) minmax(0, 1fr) / minmax(0, 1fr) }
  aside h1 { font-size: 1.3rem }
}

/* Cramped: the picture is too narrow for the caption and the order, so they run under the panel
   as well. The picture's 9.5rem keeps it over 150 pixels. */
@media (orientation: landscape) and (width <= 35rem),
  (orientation: portrait) and (height <= 26rem) {
  main {
    grid-template:
      "picture panel" minmax(0, 1fr) "caption caption" "order order"
      / max(9.5rem, 40%) minmax(0, 1fr);
  }
  .scene { display: contents }
  aside { grid-area: panel; padding-inline: 0.5rem }
}

/* 2. The panel's order, which keeps the controls in view without scrolling
   28rem:   The title, the counts and the controls take about this height together.
   19rem:   The title and the controls alone take about this much, with snug spacing.
   48rem:   A stacked panel has 44% of this, or 21rem, which is what those two take when roomy.
   39.5rem: This is the picture's 16rem and the panel's full 23.5rem. In a narrower panel the
            title's buttons may wrap, and push down what follows. */

/* There's room for all three. */
@media (orientation: landscape) and (width >= 39.5rem) and (height > 28rem),
  (orientation: portrait) and (width > 56rem) {
  aside { grid-template-areas: "title" "counts" "controls" "branches" }
}

/* There's room for the title and the controls. */
@media (orientation: landscape) and (width >= 39.5rem) and (19rem < height <= 28rem),
  (orientation: portrait) and (width <= 56rem) and (height > 48rem) {
  aside { grid-template-areas: "title" "controls" "counts" "branches" }
}

/* There may be room only for the controls. */
@media (orientation: landscape) and ((width < 39.5rem) or (height <= 19rem)),
  (orientation: portrait) and (height <= 48rem) {
  aside { grid-template-areas: "controls" "title" "counts" "branches" }
  aside .rhythm { padding-top: 0; border-top: none }
}

/* 3. The panel's spacing, which closes up at the same 28rem, as on a phone that's held sideways */

/* Roomy */
@media (height > 28rem) {
  aside { gap: 0.9rem; padding-block: 1.1rem }
  aside section { gap: 0.5rem; padding-top: 0.9rem }
  .tools { margin-top: 0.5rem }
}

/* Snug */
@media (height <= 28rem) {
  aside { gap: 0.4rem; padding-block: 0.5rem }
  aside section { gap: 0.25rem; padding-top: 0.4rem }
  .tools { margin-top: 0.15rem }
  aside h1 { font-size: 1.3rem }
}

/* 4. The caption
   Its strip has room for the longest, so that new words never move the tree under a hand. That's
   two lines, unless one of these applies. Neither does in a cramped frame, where the scene has no
   box to measure. */

/* The longest takes three lines. */
@container scene (width < 19rem) {
  .scene .caption { min-height: 4.1em }
}

/* The picture is large enough for it to lie on the grass, below the basket. */
@container scene (width >= 34rem) and (height >= 33rem) {
  .scene .caption {
    grid-area: picture;
    position: relative;
    place-self: end center;
    min-height: 0;
    margin: 0 0.5rem 0.45rem;
    padding: 0.3em 1em;
    border-radius: 1.1em;
    box-shadow: 0 2px 10px #0003;
    pointer-events: none;
  }
}

/* 5. A narrow panel, measured inside its padding */

/* Shake for me and Next bough close up, so as to stay side by side. */
@container panel (width < 18rem) {
  .rhythm .buttons button { gap: 0.25rem; padding-inline: 0.3rem }
}

/* Here each of them needs a row of its own. The counts go two by two, and a branch's figures
   on a line of their own. The controls' heading is left to screen readers, or a long tempo would
   wrap and push the slider down. */
@container panel (width < 15rem) {
  .rhythm .buttons { grid-template-columns: 1fr }
  .rhythm h2 { position: absolute; clip-path: inset(50%) }
  .counts .sum { grid-template-columns: 1fr 1fr }
  .branch-list .branches li { grid-template-columns: 1fr auto }
  .branch-list .branches :is(small, .swing) { grid-column: 1 / -1; order: 1 }
  .branch-list .found { margin-block: 0 }
}
