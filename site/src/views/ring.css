.ring { position: relative; width: 100%; max-width: 28rem; margin-inline: auto; container-type: inline-size; font-size: 0.85rem }
.crowded { font-size: 0.72rem }
svg { display: block; width: 100% }
.corner { fill: var(--tone) }

.arrow { color: var(--muted-foreground); fill: currentColor }
.arrow line { stroke: currentColor; stroke-width: 0.3 }
.arrow .level { stroke-dasharray: 1.2 0.9 }
.arrow circle { fill: var(--card) }
.arrow text { font: 600 3.4px var(--font-sans); text-anchor: middle }
.circular { color: var(--circle) }
.circular line { stroke-width: 0.65 }
.crowded .circular line { stroke-width: 0.4 }

span { position: absolute; font-size: min(1em, var(--room) / var(--ems)); line-height: 1.1 }

/* Widths are estimated, so a line may use some of the card's padding before the browser cuts it. */
b { display: block; max-width: calc(var(--room) + 0.9rem); overflow-x: clip; font-weight: 600; text-overflow: ellipsis; white-space: nowrap }

.side-east { translate: 4cqw -50% }
.side-west { translate: calc(-100% - 4cqw) -50%; text-align: right }
.side-north { translate: -50% calc(-100% - 4cqw) }
.side-south, .side-base { translate: -50% 4cqw; text-align: center }
