figure { --link-time: 0.6s; margin: 0; padding: 0.2rem 0.6rem 0.6rem; border-radius: 0.6rem; background: var(--plate) }
figcaption { margin: 0; color: var(--plate-text); font-size: 0.8rem; text-align: center; text-wrap: balance }
svg { display: block; width: 100%; max-width: 20rem; height: auto; margin: auto }
circle { fill: #0c171b }
text { fill: white; font-size: 14px; font-weight: 700; text-anchor: middle }

.wheel { fill: var(--metal); fill-rule: evenodd }
.links { fill: none; stroke-linecap: round }
.inner { stroke: #77868a; stroke-width: 5 }
.outer { stroke: #d3dcdc; stroke-width: 8; stroke-dasharray: var(--pitch) var(--pitch) }
.pins { stroke: #1b272b; stroke-width: 3.5; stroke-dasharray: 0 var(--pitch) }

/* A wheel takes one link's time for each of its teeth, and the chain repeats every two links. */
@media (prefers-reduced-motion: no-preference) {
  .wheel { animation: turn calc(var(--teeth) * var(--link-time)) linear infinite }
  .links { animation: travel calc(2 * var(--link-time)) linear infinite }
}

@keyframes turn { to { rotate: 360deg } }
@keyframes travel { to { stroke-dashoffset: calc(-2 * var(--pitch)) } }
