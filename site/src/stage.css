.stage { position: relative; overflow: hidden; background: #cfe4df; user-select: none }
canvas { position: absolute; inset: 0; width: 100%; height: 100% }
#tree { touch-action: none }
#tree.in-reach { cursor: grab }
#tree.held { cursor: grabbing }

/* This is the caption as a strip of two lines. layout.css has its other forms. */
.caption {
  box-sizing: content-box;
  align-content: center;
  min-height: 2.75em;
  max-width: none;
  margin: 0;
  padding: 0.2em 0.5em;
  background: var(--cream);
  color: var(--forest);
  font: 500 clamp(0.78rem, 1.3vw, 1.1rem) / 1.35 var(--font-sans);
  text-align: center;
  text-wrap: balance;
  user-select: none;
}
