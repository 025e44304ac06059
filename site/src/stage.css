.stage { grid-area: picture; position: relative; overflow: hidden; background: #cfe4df; user-select: none }
canvas { position: absolute; inset: 0; width: 100%; height: 100% }
#tree { touch-action: none }
#tree.in-reach { cursor: grab }
#tree.held { cursor: grabbing }

/* The caption has a strip below the picture. That has room for the longest, on two lines or three,
   so that new words never move the tree under a hand. */
.caption {
  grid-area: caption;
  box-sizing: content-box;
  align-content: center;
  min-height: 2.75em;
  max-width: none;
  margin: 0;
  padding: 0.2em 0.5em;
  background: var(--cream);
  color: var(--forest);
  font: 500 clamp(0.78rem, 1.3vw, 1.1rem) / 1.35 var(--font-sans);
  text-align: center;
  text-wrap: balance;
  user-select: none;
}

@container scene (width < 19rem) {
  .caption { min-height: 4.1em }
}

/* A large picture has room for it on the grass, below the basket. */
@container scene (width >= 34rem) and (height >= 33rem) {
  .caption {
    grid-area: picture;
    position: relative;
    place-self: end center;
    min-height: 0;
    margin: 0 0.5rem 0.45rem;
    padding: 0.3em 1em;
    border-radius: 1.1em;
    box-shadow: 0 2px 10px #0003;
    pointer-events: none;
  }
}
