<svg xmlns="http://www.w3.org/2000/svg" viewBox="-16 -16 32 32" fill="none" stroke="#d19a2a">
  <circle r="8" stroke-width="8"/>
  <circle r="13" stroke-width="5" pathLength="20" stroke-dasharray="1"/>
</svg>
