.form { display: grid; grid-template-columns: repeat(2, minmax(0, 1fr)); gap: 1.75rem 3rem; align-items: start }
.title { grid-column: 1 / -1 }
.title span { font: 600 1.4rem var(--font-heading) }

@media (max-width: 44rem) {
  .form { grid-template-columns: minmax(0, 1fr) }
}
