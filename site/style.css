@import "stet/look";

@palette { color: #f0b33c }

:root {
  --font-heading: "Iowan Old Style", "Palatino Linotype", Palatino, Georgia, serif;
  --forest: #1a2b21;
  --cream: #f8f0da;
  --sage: #a9bda6;
  --rule: #ffffff1c;
}

/* The look's controls, dialogs and toasts take the colors of the shade under the tree. */
main.dark {
  --background: var(--forest);
  --foreground: var(--cream);
  --card: #24392c;
  --popover: #24392c;
  --muted-foreground: var(--sage);
  --muted: #34493c;
  --accent: #34493c;
  --secondary: #34493c;
  --border: var(--rule);
  --primary: #f0b33c;
  --primary-foreground: var(--forest);
}

button:not(.primary, .ghost, .plain) { background: #ffffff17 }
button:not(.primary, .ghost, .plain):hover { background: #ffffff2b }
button.ghost[aria-pressed]:not(:hover) { background: none }
dialog::backdrop { background: #10201655 }
dialog > header { display: flex; align-items: center; justify-content: space-between }
dialog h2 { font-size: 1.6rem }
dialog.help { width: min(34rem, 100vw - 1.5rem) }
.toasts { --toasts-inset: 0.75rem auto auto 0.75rem }
/* An announcement has a button only so that it can be waited for, so that and its key are hidden. */
.toast :is(button:not(.toast-dismiss), kbd) { display: none }

body { background: var(--forest) }
main { display: grid; grid-template-columns: minmax(16rem, 1fr) minmax(0, 23.5rem); height: 100dvh }

.scene {
  container: scene / size;
  display: grid;
  grid-template: "picture" minmax(0, 1fr) "caption" "order" / minmax(0, 1fr);
}

aside {
  container: panel / inline-size;
  background: var(--forest);
  display: flex;
  flex-direction: column;
  gap: 0.9rem;
  padding: 1.1rem 1.25rem;
  overflow-y: auto;
  scroll-padding-block: 0.5rem;
  color: var(--cream);
  font-variant-numeric: tabular-nums;
}
aside section { display: grid; gap: 0.5rem; padding-top: 0.9rem; border-top: 1px solid var(--rule) }
aside section header { display: flex; align-items: baseline; justify-content: space-between }
h1 { margin: 0; font-size: 1.6rem }
h2 { font-family: var(--font-heading) }
.masthead { display: grid; gap: 0.15rem }
/* The buttons are snug, since a second row of them would push the controls off a short screen. */
.tools { gap: 0.25rem; margin-top: 0.5rem }
.tools button:not(.icon) { gap: 0.25rem; padding-inline: 0.4rem }
aside h2 { font-size: 1.2rem }
aside small { color: var(--sage) }

/* On an upright screen the panel goes below the picture, and scrolls while the tree stays in view. */
@media (max-width: 56rem) and (orientation: portrait) {
  main { grid-template: min(108vw, 56dvh) minmax(0, 1fr) / minmax(0, 1fr) }
  h1 { font-size: 1.3rem }
  .masthead, .rhythm { order: -1 }
}

/* On a phone held sideways the panel closes up, and the controls come before the counts. */
@media (max-height: 28rem) {
  aside { gap: 0.4rem; padding-block: 0.5rem }
  aside section { gap: 0.25rem; padding-top: 0.4rem }
  h1 { font-size: 1.3rem }
  .tools { margin-top: 0.15rem }
  .masthead, .rhythm { order: -1 }
}

/* In a small, short window, the caption and the order run under both the picture and the panel. */
@media (max-width: 35rem) and (orientation: landscape), (max-width: 35rem) and (max-height: 26rem) {
  main {
    grid-template:
      "picture panel" minmax(0, 1fr) "caption caption" "order order"
      / max(9.5rem, 40%) minmax(0, 1fr);
  }
  .scene { display: contents }
  aside { grid-area: panel; padding-inline: 0.5rem }
}

/* Where the panel has no room for both the title and the controls, the controls come first. */
@media (max-height: 19rem), (max-height: 48rem) and (orientation: portrait),
  (width < 39.5rem) and (orientation: landscape) {
  aside .rhythm { order: -2; padding-top: 0; border-top: none }
}
