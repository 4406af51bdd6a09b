.what-if { position: relative; display: grid; gap: 6px; margin-top: auto; padding-top: 10px; border-top: 1px solid var(--edge) }
label { gap: 2px }
input { width: 100% }

/* This floats, so that it can't move the slider while that's being dragged. */
.underground { position: absolute; top: 10px; right: 0; color: var(--alarm) }
