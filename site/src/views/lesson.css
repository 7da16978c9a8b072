.lesson { display: grid; grid-template: "title reason" "setting setting" / 1fr auto; gap: 0 0.75rem; align-items: center }
h2 { grid-area: title; margin: 0; font-size: 1.3rem }
.setting { grid-area: setting; margin: 0; color: var(--muted-foreground); font-size: 0.85rem; line-height: 1.6rem }

.reason {
  grid-area: reason;
  margin: 0;
  padding: 0 0.7rem;
  color: var(--trap);
  background: color-mix(in srgb, var(--trap) 11%, transparent);
  border-radius: 1rem;
  font-size: 0.8rem;
  font-weight: 600;
  line-height: 1.6rem;
}

@media (max-width: 44rem) {
  .lesson { grid-template: "title" "setting" / 1fr }
  .reason { grid-area: setting; justify-self: start }
  .setting:has(+ .reason) { display: none }
}
