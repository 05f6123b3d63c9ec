.intro { display: flex; flex-wrap: wrap; align-items: center; justify-content: space-between; gap: 0.5rem 2rem; margin-bottom: 0.9rem }
.intro p { flex: 1 1 20rem; margin: 0 }
.products { display: grid; grid-template-columns: repeat(auto-fill, minmax(min(100%, 27rem), 1fr)); gap: 1rem }
.sheet { gap: 0.5rem }
h2 { overflow-wrap: anywhere }
ul { margin: 0; padding: 0; list-style: none }
li { display: flex; align-items: center; gap: 0.6rem; margin: 0; border-top: 1px solid var(--rule) }
li::before { content: ""; flex: none; width: 1.1rem; height: 3px; border-radius: 2px; background: var(--seller) }
.who { flex: 1; min-width: 0; overflow-wrap: anywhere }
