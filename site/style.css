@import "stet/look";

@palette { color: #e8b44a; gray: warm }

.stage { position: relative; height: 100dvh }
.stage canvas { position: absolute; inset: 0; width: 100%; height: 100% }
#tree { touch-action: none; user-select: none }
#tree.in-reach { cursor: grab }
#tree.held { cursor: grabbing }
