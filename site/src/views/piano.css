.piano {
  --white-keys: 31;
  grid-area: piano;
  container-type: inline-size;
  display: flex;
  position: relative;
  padding: 1.7rem 0.9rem 0.8rem;
  background: linear-gradient(#3a2c24, #1c1512 1.7rem);
  border-radius: 0 0 14px 14px;
  box-shadow: 0 18px 30px -18px #0009;
  user-select: none;
  -webkit-user-select: none;
  touch-action: pan-y;
}

.fallboard { position: absolute; inset: 0 0 auto; margin: 0; color: #bfa77c; font-size: 0.75rem; line-height: 1.7rem; text-align: center }
.waiting { color: #ffd98a; font-size: 0.9rem; font-weight: 600 }

.half {
  --white-width: calc(100cqw / var(--white-keys));
  display: flex;
  height: clamp(7rem, min(15cqw, 24vh), 11rem);
  border-top: 4px solid #8f1f2a;
}

.key {
  flex: none;
  display: flex;
  flex-direction: column;
  align-items: center;
  justify-content: end;
  gap: 0;
  min-width: 0;
  min-height: 0;
  padding: 0 0 0.6rem;
  font-size: clamp(0.55rem, calc(var(--white-width) * 0.33), 0.75rem);
  line-height: 1.2;
  cursor: pointer;
  transition: background-color 0.25s;
}

.white {
  width: var(--white-width);
  color: #6d6255;
  background-color: #fffdf6;
  background-image: linear-gradient(#0002, transparent 8%);
  border: solid #1c1512;
  border-width: 0 1px 0 0;
  border-radius: 0 0 5px 5px;
  box-shadow: inset 0 -5px #0000001c;
}

.black {
  z-index: 1;
  width: calc(var(--white-width) * 0.66);
  height: 61%;
  margin-inline: calc(var(--white-width) * -0.33);
  color: #d9d0c3;
  background-color: #221c19;
  border-radius: 0 0 3px 3px;
  box-shadow: inset 0 0 0 1.5px #0d0a09, inset 0 -8px #ffffff24, 1px 3px 4px #0006;
}

@media (hover: hover) {
  .white:hover { background-color: #f6eedb }
  .black:hover { background-color: #40362f }
}

/* The keys are the same in light and dark, so their names and highlights keep the light colors. */
.key { color-scheme: light }
.key:active, .key.struck { background-color: #e0bd72; transition: none }
.key.wrong { color: white; background-color: var(--trap); transition: none }
.key.answer { color: white; background-color: var(--right) }
.key:focus-visible { outline: 3px solid #d0952a; outline-offset: -3px }

.name { padding: 0 0.25em; border-radius: 4px }
.middle-c { color: white; background: #96660c; font-weight: 600 }

@media (max-width: 44rem) {
  .piano { --white-keys: 16; flex-direction: column-reverse; align-items: center; gap: 0.5rem; padding: 0.6rem 0.2rem }
  .half { height: 6rem }
  .fallboard:not(.waiting) { display: none }
  .waiting { z-index: 2; background: #1c1512 }
}
