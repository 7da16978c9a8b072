@import "stet/look";

@palette { color: #8a5a2b; gray: warm; buttons: ink }

:root {
  --font-heading: "Iowan Old Style", "Palatino Linotype", Palatino, Georgia, "Liberation Serif", serif;
  --font-size: 15px;
  --desk: light-dark(#f1eadc, #171412);
  --paper: light-dark(#fffdf7, #25211d);
  --margin: light-dark(#faf5ea, #2c2722);
  --rule: light-dark(#e2d8c4, #3f3830);
  --staff: light-dark(#6f6558, #958b7d);
  --brass: light-dark(#96660c, #e3b558);
  --right: light-dark(#27764a, #72cd97);
  --missed: light-dark(#b9322c, #ff8f86);
  --trap: var(--missed);
}

/* Each trap has one color, wherever it shows. */
.trap-clef { --trap: light-dark(#7344c0, #bfa0fa) }
.trap-line { --trap: light-dark(#1868b4, #7fbcf7) }
.trap-signature { --trap: light-dark(#b04e08, #f9a866) }
.trap-accidental { --trap: light-dark(#b82a70, #f78fc0) }
.trap-none { --trap: var(--missed) }

h2, h3 { font-family: var(--font-heading) }
html, body { background: var(--desk) }

/* The cards below the piano. */
.panel {
  display: flex;
  flex-direction: column;
  gap: 0.25rem;
  padding: 1.1rem 1.25rem;
  background: var(--paper);
  border: 1px solid var(--rule);
  border-radius: 14px;
}

.panel > :is(h2, h3, p) { margin: 0 }
.panel > h2 { font-size: 1.3rem }
