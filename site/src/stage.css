.stage { position: relative; overflow: hidden; background: #cfe4df; user-select: none }
canvas { position: absolute; inset: 0; width: 100%; height: 100% }
#tree { touch-action: none }
#tree.in-reach { cursor: grab }
#tree.held { cursor: grabbing }
