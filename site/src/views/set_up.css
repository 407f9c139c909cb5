.form { display: grid; grid-template-columns: repeat(2, minmax(0, 1fr)); gap: 1.75rem 3rem; align-items: start }
.title, footer { grid-column: 1 / -1 }
.title span { font: 600 1.4rem var(--font-heading) }
footer { display: flex; flex-wrap: wrap; align-items: center; justify-content: space-between; gap: 1rem; padding-top: 1.25rem; border-top: 1px solid var(--border) }

@media (max-width: 44rem) {
  .form { grid-template-columns: minmax(0, 1fr) }
}
