@import "stet/look";
@import "./layout.css";

@palette { color: #f0b33c }

:root {
  --font-heading: "Iowan Old Style", "Palatino Linotype", Palatino, Georgia, serif;
  --forest: #1a2b21;
  --cream: #f8f0da;
  --sage: #a9bda6;
  --rule: #ffffff1c;
}

/* The look's controls, dialogs and toasts take the colors of the shade under the tree. */
main.dark {
  --background: var(--forest);
  --foreground: var(--cream);
  --card: #24392c;
  --popover: #24392c;
  --muted-foreground: var(--sage);
  --muted: #34493c;
  --accent: #34493c;
  --secondary: #34493c;
  --border: var(--rule);
  --primary: #f0b33c;
  --primary-foreground: var(--forest);
}

button:not(.primary, .ghost, .plain) { background: #ffffff17 }
button:not(.primary, .ghost, .plain):hover { background: #ffffff2b }
button.ghost[aria-pressed]:not(:hover) { background: none }
dialog::backdrop { background: #10201655 }
dialog > header { display: flex; align-items: center; justify-content: space-between }
dialog h2 { font-size: 1.6rem }
dialog.help { width: min(34rem, 100vw - 1.5rem) }
.toasts { --toasts-inset: 0.75rem auto auto 0.75rem }
/* An announcement has a button only so that it can be waited for, so that and its key are hidden. */
.toast :is(button:not(.toast-dismiss), kbd) { display: none }

body { background: var(--forest) }

aside { background: var(--forest); color: var(--cream); font-variant-numeric: tabular-nums }
aside section { display: grid; border-top: 1px solid var(--rule) }
aside section header { display: flex; align-items: baseline; justify-content: space-between }
h1 { margin: 0; font-size: 1.6rem }
h2 { font-family: var(--font-heading) }
.masthead { display: grid; gap: 0.15rem }
/* The buttons are snug, since a second row of them would push the controls off a short screen. */
.tools { gap: 0.25rem }
.tools button:not(.icon) { gap: 0.25rem; padding-inline: 0.4rem }
aside h2 { font-size: 1.2rem }
aside small { color: var(--sage) }
