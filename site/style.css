@import "stet/look";

@palette { color: #1f6f6b; gray: warm }

:root {
  --radius: 10px;
  --font-size: 16px;
  --spacing: 4.5px;
  --font-heading: "Iowan Old Style", Charter, Georgia, "Liberation Serif", serif;
  --paper: light-dark(#f8f4ec, #161513);
  --circle: light-dark(#c9302c, #ff7b72);
}

html, body { background: var(--paper) }
h1, h2, p { margin: 0 }
main { padding-top: 1rem }
h1, h2 { font-family: var(--font-heading); letter-spacing: -0.01em; overflow-wrap: anywhere }
h1 { font-size: clamp(1.8rem, 4.5vw, 2.5rem); line-height: 1.1 }
h2 { font-size: 1.4rem }

.page { max-width: 76rem; margin-inline: auto; padding: 0 clamp(0.75rem, 3vw, 2rem) 4rem }
.screen { display: grid; grid-template-columns: minmax(0, 1fr); gap: 1.25rem; align-content: start }
.heading { display: flex; flex-wrap: wrap; align-items: center; justify-content: space-between; gap: 0.75rem 1.5rem }
.card { padding: clamp(1rem, 2.5vw, 1.5rem); border-radius: 16px; min-width: 0; overflow-wrap: anywhere }

/* These buttons may hold a long name. */
.heading button, .finished button { max-width: 100%; height: auto; min-height: 2.25rem; white-space: normal; overflow-wrap: anywhere }

.top { display: grid; grid-template-columns: 1fr auto 1fr; align-items: center; gap: 0.25rem 1rem; padding-block: 1rem }
.top .name { display: flex; align-items: center; gap: 0.5rem; font: 700 1.5rem var(--font-heading) }
.top .tools { display: flex; justify-content: end; gap: 0.25rem }
.top [role="tab"] { font-size: 1rem; justify-content: center }

@media (max-width: 44rem) {
  .top { grid-template-columns: auto 1fr; padding-bottom: 0 }
  .top [role="tablist"] { grid-area: 2 / 1 / 3 / 3 }
  .top [role="tab"] { flex: 1 }
}

@media screen {
  .paper-only { display: none }
}

@media print {
  /* Bars, scales and marks are backgrounds, which a browser would leave out. */
  .page { padding: 0; print-color-adjust: exact }
  .top, .screen-only { display: none }
  .card { break-inside: avoid }

  /* A grid that runs over several sheets can end too soon, under what comes next. */
  .page :is(.screen, .disputes, .standings) { display: block }
  .page :is(.screen, .disputes, .standings) > :not(:last-child) { margin-bottom: 1.25rem }
}

/* Each priority has one color wherever it's drawn. Red is kept for circles. */
.tone-0 { --tone: #24938b }
.tone-1 { --tone: #e09a26 }
.tone-2 { --tone: #5577d4 }
.tone-3 { --tone: #b563b0 }
.tone-4 { --tone: #78a53c }
.tone-5 { --tone: #a8734d }
.tone-6 { --tone: #4db2dc }
.tone-7 { --tone: #e58aa5 }
.tone-8 { --tone: #7d5fc4 }
.tone-9 { --tone: #b9ae3a }
.tone-10 { --tone: #71838f }
.tone-11 { --tone: #5cc59a }

.swatch { display: inline-block; flex: none; width: 0.75rem; height: 0.75rem; border-radius: 50%; background: var(--tone) }
