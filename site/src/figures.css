/* The four counts are laid out as the sum that they always make. */
.sum { display: grid; grid-template-columns: repeat(4, 1fr); gap: 0; margin: 0; text-align: center }
.sum div { position: relative; display: flex; flex-direction: column-reverse }
.sum div + div::before { content: "+"; position: absolute; top: 0.35rem; translate: -50%; color: var(--sage) }
.sum div:last-child::before { content: "=" }
.sum dd { margin: 0; font: 600 1.7rem / 1.2 var(--font-heading); font-variant-numeric: lining-nums }
.sum dt { font-size: 0.8rem; color: var(--sage) }

.branches { display: grid; gap: 0.35rem; margin: 0; padding: 0; list-style: none }
.branches li { display: grid; grid-template-columns: 3.2rem 1fr; align-items: center; gap: 0.5rem }
