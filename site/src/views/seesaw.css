.seesaw { display: grid; grid-template-columns: minmax(0, 1fr); gap: 0.25rem }

.ends { display: flex; justify-content: space-between; gap: 4%; container-type: inline-size }
.ends button {
  min-width: 31%;
  max-width: 48%;
  height: auto;
  padding: 0.5rem 0.75rem;
  justify-content: center;
  border: 2px solid var(--tone);
  border-radius: 12px;
  background: color-mix(in srgb, var(--tone) 10%, transparent);
  font: 600 clamp(1rem, 2.4vw, 1.35rem) / 1.2 var(--font-heading);
  text-align: center;
  white-space: normal;
}
.ends span { font-size: min(1em, (48cqw - 1.75rem) / var(--ems)) }
.ends button:hover { background: color-mix(in srgb, var(--tone) 24%, transparent) }

svg { width: 100%; user-select: none; overflow: visible }
.seesaw svg { cursor: grab; touch-action: none }
.seesaw .held { cursor: grabbing }
.ground { fill: var(--border) }
.stand { fill: #8a8178; stroke: #8a8178; stroke-width: 5; stroke-linejoin: round }
.plank { fill: #c79a63 }
.pin { fill: #5c4a35 }
.ball circle { fill: var(--tone) }
.ball text { fill: #fff; font: 700 58px var(--font-sans); text-anchor: middle }

@media (prefers-reduced-motion: no-preference) {
  .beam, .ball { transition: rotate 0.5s cubic-bezier(0.3, 1.6, 0.5, 1), scale 0.3s }
  .held .beam { transition: rotate 0.12s }
}

input { width: 100%; height: 28px; margin: 0; padding: 0; appearance: none; background: none }
input::-webkit-slider-runnable-track { height: 6px; border-radius: 3px; background: var(--border) }
input::-moz-range-track { height: 6px; border-radius: 3px; background: var(--border) }
input::-webkit-slider-thumb { appearance: none; width: 22px; height: 22px; margin-top: -8px; border: 0; box-shadow: none; border-radius: 50%; background: var(--foreground) }
input::-moz-range-thumb { width: 22px; height: 22px; border: 0; border-radius: 50%; background: var(--foreground) }

.ticks { display: flex; justify-content: space-between; color: var(--muted-foreground); font-size: 0.75rem }
.ticks span { width: 22px; text-align: center }
.ticks .current { color: var(--foreground); font-weight: 700 }
.reading { display: grid; place-items: center; min-height: 2.6em; font-size: 1.15rem; font-weight: 600; line-height: 1.3; text-align: center }
.reading.muted { font-weight: 400 }
