.ring { position: relative; width: 100%; max-width: 28rem; margin-inline: auto; font-size: 0.85rem }
.crowded { font-size: 0.72rem }
svg { display: block; width: 100% }
.corner { fill: var(--tone) }

.arrow { color: var(--muted-foreground); fill: currentColor }
.arrow line { stroke: currentColor; stroke-width: 0.3 }
.arrow .level { stroke-dasharray: 1.2 0.9 }
.arrow circle { fill: var(--card) }
.arrow text { font: 600 3.4px var(--font-sans); text-anchor: middle }
.circular { color: var(--circle) }
.circular line { stroke-width: 0.65 }
.crowded .circular line { stroke-width: 0.4 }

span {
  position: absolute;
  display: -webkit-box;
  -webkit-box-orient: vertical;
  -webkit-line-clamp: 2;
  overflow: hidden;
  width: max-content;
  max-width: 23%;
  font-weight: 600;
  line-height: 1.2;
}
.east { translate: 1rem -50% }
.west { translate: calc(-100% - 1rem) -50%; text-align: right }
.north { translate: -50% calc(-100% - 0.9rem) }
.south { translate: -50% 0.9rem }
.north, .south { max-width: 96%; -webkit-line-clamp: 1 }
