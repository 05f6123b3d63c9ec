.overview { display: grid; grid-template-columns: minmax(0, 1fr); gap: 1rem }

@media (width >= 56rem) {
  .overview { grid-template-columns: minmax(0, 1fr) minmax(19rem, 31%) }
}
