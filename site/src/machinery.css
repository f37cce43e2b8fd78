.machinery { display: block; width: 100%; overflow: visible }
path { fill: none; stroke-linecap: round; stroke-linejoin: round }

.cable { stroke: #5d7176; stroke-width: 2; stroke-dasharray: 1 5 }
.rod { stroke: #46565a; stroke-width: 13 }
.shine { stroke: #7d9094; stroke-width: 3; translate: 1.5px -1.5px }
.bearing { fill: #24343a; stroke: #62757a; stroke-width: 4 }

.sprocket path {
  fill: var(--metal);
  fill-rule: evenodd;
  stroke: color-mix(in srgb, var(--metal) 35%, black);
  stroke-width: 1.6;
}

.chain path, .other-way { transition: d 0.3s ease-in-out }
.chain .shadow { stroke: #0b171bcc }
.chain .inner { stroke: #77868a }
.chain stop { stop-color: color-mix(in srgb, var(--metal) 55%, white) }
.chain .pins { stroke: #1b272b }
.chain.slack { opacity: 0.7 }
.chain.jammed .outer { stroke: #ff5546 }
.chain.jammed .inner { stroke: #a3271d }

.other-way { stroke: var(--lever); stroke-width: 2.5; stroke-dasharray: 7 8; opacity: 0.8 }

.handle path { stroke: #aab8ba; stroke-width: 8 }
.boss { fill: #aab8ba }
.grip { fill: #b5482f; stroke: #4d1a0f; stroke-width: 2 }

/* Cranking a jammed machine only makes it shudder. */
.straining :is(.handle, .jammed) { animation: shudder 0.16s linear infinite alternate }
@keyframes shudder { from { translate: -1.5px 1px } to { translate: 1.5px -1px } }

@media (prefers-reduced-motion: reduce) {
  .chain path, .other-way { transition: none }
  .straining :is(.handle, .jammed) { animation: none }
}
