.what-if { display: grid; gap: 6px; margin-top: auto; padding-top: 10px; border-top: 1px solid var(--edge) }
label { gap: 2px }
input { width: 100% }
