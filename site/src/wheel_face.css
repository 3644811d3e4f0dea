.sector { fill: var(--wash); stroke-width: 3; transition: fill 0.35s; }
.rider { transition: rotate var(--turn-time) ease-out; }

text { fill: var(--ink); stroke: none; font-size: 14px; font-weight: 700; text-anchor: middle; }
.flag, .told text { font-size: 13px; font-style: italic; }

.arrow { --thickness: 3.5px; fill: none; stroke: var(--tint); transition: stroke 0.35s; }
.arrow[data-conduct="cruel"] { --thickness: 9px; }
.arrow[data-conduct="kind"] .shaft { stroke-dasharray: 0.1 7; }
.shaft { stroke-width: var(--thickness); }
.clearance { stroke: var(--page-white); stroke-width: calc(var(--thickness) + 5px); stroke-linecap: butt; }
.head { fill: var(--tint); transition: fill 0.35s; }

.tangle { display: block; width: 100%; height: auto; }
.own { --tint: currentColor; --wash: color-mix(in srgb, currentColor 35%, white); }
