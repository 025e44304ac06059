/* The four counts are laid out as the sum that they always make. */
.sum { display: grid; grid-template-columns: repeat(4, 1fr); gap: 0; margin: 0; text-align: center }
.sum div { position: relative; display: flex; flex-direction: column-reverse }
.sum div + div::before { content: "+"; position: absolute; top: 0.35rem; translate: -50%; color: var(--sage) }
.sum div:last-child::before { content: "=" }
.sum dd { margin: 0; font: 600 1.7rem / 1.2 var(--font-heading); font-variant-numeric: lining-nums }
.sum dt { font-size: 0.8rem; color: var(--sage) }

.landings { text-align: center }

.branches { display: grid; gap: 0.1rem; margin: 0 -0.5rem; padding: 0; list-style: none }
.branches li {
  display: grid;
  grid-template-columns: 3rem 1fr auto;
  align-items: center;
  gap: 0.25rem 0.5rem;
  padding: 0.35rem 0.5rem 0.55rem;
  border-radius: 0.5rem;
  transition: background 0.3s;
}
.branches li.alone { background: color-mix(in srgb, currentColor 15%, transparent) }
/* The button reaches into its row's padding, so that finding a rhythm moves none of the others. */
.found {
  align-self: end;
  gap: 0.25rem;
  margin-block: -1rem -0.1rem;
  padding-inline: 0.5rem;
  color: inherit;
  font-weight: 600;
}
.swing { grid-column: 1 / -1; height: 4px; border-radius: 2px; background: var(--rule) }
.swing div { height: 100%; border-radius: inherit; background: currentColor }
