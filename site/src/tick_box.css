button {
  display: grid;
  grid-template-columns: auto 1fr;
  align-content: start;
  align-items: start;
  gap: 0.45rem 0.5rem;
  width: 100%;
  padding: 0.55rem;
  border: 1px solid var(--rule);
  border-radius: var(--radius);
  text-align: start;
  line-height: 1.2;
  cursor: pointer;
}

@media (hover: hover) {
  button:hover { border-color: var(--print); background: white }
}

button[aria-pressed="true"] {
  border-color: var(--blue-pen);
  background: #edf0f8;
  color: var(--blue-pen);
}

b { font-size: 1rem }
small { display: block; margin-top: 0.15rem; color: var(--print-faint); font-size: 0.87rem; line-height: 1.2 }

.reminder { display: block; margin-top: 0.2rem; color: var(--blue-pen); font-size: 0.87rem }
button:has(.reminder) { border: 1px dashed var(--blue-pen) }

.swatch { grid-column: 1 / -1; margin-bottom: 0.15rem }

.box {
  position: relative;
  width: 1.1rem;
  height: 1.1rem;
  margin-top: 0.05rem;
  border: 1.5px solid var(--print);
  background: white;
}

/* Like a real tick, it overshoots its box. */
.box svg {
  position: absolute;
  left: -0.1rem;
  bottom: -0.05rem;
  width: 1.5rem;
  max-width: none;
  fill: none;
  stroke: var(--blue-pen);
  stroke-width: 3;
  stroke-linecap: round;
  stroke-linejoin: round;
  stroke-dasharray: 1;
  animation: tick 0.25s ease-out;
}

@keyframes tick {
  from { stroke-dashoffset: 1 }
}

@media screen and (width < 44rem) {
  button { grid-template-columns: auto 1fr auto; align-items: center; min-height: 2.75rem; column-gap: 0.7rem; align-content: center }
  .swatch { grid-column: auto; order: 1; display: grid; justify-items: end; width: 5.5rem; margin: 0 }
}

@media print {
  button[aria-pressed="false"], .swatch, small { display: none }
  button[aria-pressed="true"] { width: 12rem; padding: 0; border: 0; background: none }
}
