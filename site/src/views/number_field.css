input { scroll-margin-block: 6rem; font-variant-numeric: tabular-nums }

/* A closed week is there to be read. */
input:disabled { opacity: 1 }
