.coach {
  grid-area: coach;
  display: flex;
  flex-direction: column;
  gap: 0.5rem;
  padding: 1.25rem 1.4rem 1rem;
  background: var(--margin);
  border: 1px solid var(--rule);
  border-left: 0;
  border-radius: 0 14px 0 0;
}

.advice { flex: 1; display: flex; flex-direction: column; gap: 0.35rem; min-height: 0; overflow-y: auto }
.advice :global(h3) { margin: 0; font-size: 1.3rem }
.advice :global(p) { margin: 0; line-height: 1.45 }
.verdict, .misread { color: var(--trap) }
.advice :global(.figures) { display: flex; justify-content: center; gap: 2rem; margin-block: auto }
.buttons { display: flex; gap: 0.5rem }
.buttons :last-child { flex: 1 }

@media (max-width: 56rem) {
  .coach { margin-top: 0.75rem; padding: 1rem; border: 1px solid var(--rule); border-radius: 14px }
  .buttons { order: -1 }
}
