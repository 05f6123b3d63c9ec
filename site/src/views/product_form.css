.pictures { display: grid; grid-template-columns: repeat(auto-fill, minmax(2.4rem, 1fr)); gap: 0.15rem }
.pictures button { height: 2.4rem; padding: 0; font-size: 1.35rem }
.pictures [aria-pressed=true] { box-shadow: inset 0 0 0 2px var(--primary) }
