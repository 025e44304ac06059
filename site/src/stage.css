.stage { position: relative; overflow: hidden; background: #cfe4df; user-select: none }
canvas { position: absolute; inset: 0; width: 100%; height: 100% }
#tree { touch-action: none }
#tree.in-reach { cursor: grab }
#tree.held { cursor: grabbing }

.caption {
  position: absolute;
  inset: auto 0.5rem 0.45rem;
  width: fit-content;
  max-width: none;
  margin: 0 auto;
  padding: 0.3em 1em;
  border-radius: 1.1em;
  background: var(--cream);
  box-shadow: 0 2px 10px #0003;
  color: var(--forest);
  font: 500 clamp(0.78rem, 1.3vw, 1.1rem) / 1.35 var(--font-sans);
  text-align: center;
  text-wrap: balance;
  pointer-events: none;
}
