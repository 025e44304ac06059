header, .legend { display: flex; align-items: baseline; justify-content: space-between }
p { margin: 0 }
.tempo { font-size: 0.8rem; color: var(--sage) }
.tempo b { font-size: 1.15rem; color: var(--cream) }
.scale { display: grid }
input { width: 100%; margin: 0; accent-color: var(--cream) }
.buttons { display: grid; grid-template-columns: 1fr 1fr; gap: 0.5rem }
