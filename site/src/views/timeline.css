svg { width: 100%; height: 78px; cursor: pointer }
input { width: 100% }

rect { fill: var(--tint) }
i { background: var(--tint) }
.informative { --tint: #5c9c94 }
.closing { --tint: var(--fit) }
.wasted { --tint: #d6452f }
.slot { --tint: transparent }
.shown .slot, g:hover .slot { --tint: var(--rule) }

.lesson { min-height: 2lh }

/* It's as tall as its button, so that the page keeps still as that comes and goes. */
footer { display: flex; align-items: center; min-height: 44px }
