.handle { cursor: grab; }
.handle.selected { z-index: 1; touch-action: none; }
.dragging { --glide: 0s; }
.dragging .handle { cursor: grabbing; }
