.legend { display: flex; justify-content: space-between }
p { margin: 0 }
.tempo { font-size: 0.8rem; color: var(--sage) }
.tempo b { font-size: 1.15rem; color: var(--cream) }
.scale { display: grid }
input { width: 100%; margin: 0 }
.buttons { display: grid; grid-template-columns: 1fr 1fr; gap: 0.5rem }

/* The margin is half the slider's thumb, so that each bar stands over its own tempo. */
.scale svg { width: calc(100% - 0.8rem); margin: 0 0.4rem }
.cursor { fill: var(--rule) }
