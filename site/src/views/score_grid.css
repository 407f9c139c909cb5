/* A phone would zoom in on a field with smaller type. */
input { flex: none; width: 3.5rem; padding-inline: 0.4rem; font-size: 1rem; text-align: right; font-variant-numeric: tabular-nums; scroll-margin-bottom: 1.5rem }
label { display: flex; align-items: center; justify-content: end; gap: 0.6rem; font-weight: 400 }
label :is(.swatch, .priority) { display: none }
.scores { margin-inline: 0; padding-inline: 0 }

/* The names stay in view, and a field that takes the focus is scrolled clear of them. */
@media (width > 44rem) {
  .scores { max-height: 85vh; scroll-padding: 7rem 1rem 1rem 14rem }
  .scores :global(:is(th, th *)) { white-space: normal; overflow-wrap: normal; vertical-align: bottom }
  .scores :global(th) { padding-bottom: 0.3rem }
  .scores :global(:is(th, td)) { padding-inline: 0.4rem }
  b { display: block; width: max-content; max-width: 12rem }
}

/* On a phone, an option's scores go down the page, under a name that stays in view. */
@media (width <= 44rem) {
  .scores { overflow: visible }
  .scores :global(thead) { display: none }
  .scores :global(:is(table, tbody, tr, td)) { display: block; width: auto; min-width: 0; max-width: none; height: auto }
  .scores :global(tr + tr) { margin-top: 1rem }
  .scores :global(td) { padding: 0.15rem 0; border: 0; box-shadow: none; white-space: normal; overflow: visible; text-align: left }
  .scores :global(td:first-child) { position: sticky; top: 0; z-index: 1; padding-block: 0.4rem; border-bottom: 1px solid var(--border); background: var(--card) }
  label :is(.swatch, .priority) { display: block }
  .priority { flex: 1; overflow-wrap: anywhere }
  input { scroll-margin-top: 4.5rem }
}
