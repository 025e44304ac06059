.orchard { width: min(60rem, 100vw - 1.5rem); max-width: none }
.orchard header h2 { margin: 0 }
.trees { display: grid; grid-template-columns: repeat(auto-fill, minmax(max(8.5rem, 17%), 1fr)); gap: 0.9rem }
.trees button { display: grid; grid-template-columns: 100%; gap: 0; align-content: start; text-align: center }
.trees small { color: var(--sage) }
.stars { color: var(--primary); font-weight: 600 }
.trees canvas {
  width: 100%;
  max-height: 45dvh;
  aspect-ratio: 9 / 7;
  contain: size;
  margin-bottom: 0.35rem;
  border-radius: 0.6rem;
  background: linear-gradient(#b5d6de, #fbeccb 60%, #ffdfa8);
  transition: scale 0.15s;
}
.trees button:hover canvas { scale: 1.03 }
.trees [aria-current] canvas { outline: 3px solid var(--primary); outline-offset: 2px }

.summary { text-align: center }
.summary h2 { outline: none }
.summary dl { display: grid; grid-template-columns: 1fr 1fr }
.summary dl div { display: flex; flex-direction: column-reverse }
.summary dd { margin: 0; color: var(--primary); font: 600 2.1rem / 1.2 var(--font-heading) }
.summary footer { justify-content: center }

.round ol { display: grid; gap: 0.5rem; padding: 0; list-style: none; text-align: start }
.round li { display: grid; grid-template-columns: 1fr auto; align-items: center; margin: 0 }
.round li p { margin: 0 }
.round li small { grid-column: 1 / -1; color: var(--sage) }
.round .stars { display: flex; gap: 0.15rem; font-size: 1.15rem }
.round .earned { fill: currentColor }
