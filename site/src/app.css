main { display: grid; grid-template-columns: minmax(0, 1fr); gap: 1rem; max-width: 76rem; margin: 0 auto; padding: 1rem clamp(0.5rem, 2.5vw, 2rem) 3rem }

.masthead { display: flex; flex-wrap: wrap; align-items: center; justify-content: space-between; gap: 0.5rem 1rem }
h1 { margin: 0; font-size: clamp(1.3rem, 3vw, 1.8rem) }
h1 em { font-weight: 400; color: var(--muted-foreground) }

/* The top row's height is fixed, so that the keys never move under a finger as the advice changes. */
.instrument { display: grid; grid-template: "sheet coach" 22rem "piano piano" auto / minmax(0, 1fr) 22rem }

/* Two staves take the height that the masthead and the piano leave. */
.instrument.grand { grid-template-rows: clamp(22rem, 100vh - 18rem, 32rem) auto }

.sheet {
  grid-area: sheet;
  outline: none;
  display: grid;
  grid-template-rows: auto minmax(0, 1fr);
  align-items: center;
  padding: 1.25rem clamp(0.6rem, 2.5vw, 2rem) 0.75rem;
  background: var(--paper);
  border: 1px solid var(--rule);
  border-radius: 14px 0 0;
}

@media (max-width: 56rem) {
  .instrument, .instrument.grand { grid-template: "sheet" "piano" "coach" / minmax(0, 1fr) }
  .sheet { padding-top: 0.75rem; border-radius: 14px 14px 0 0 }
}
