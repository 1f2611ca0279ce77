main {
  --gutter: 1.75rem;
  position: relative;
  width: min(70rem, 100% - 2rem);
  margin: 1.75rem auto 3rem;
  scroll-margin-top: 2rem;
  background: var(--paper);
  color: var(--print);
  box-shadow: 0 1.5rem 3rem #0008;
}

/* The slip has been torn from a pad along its perforations. */
main::before, main::after {
  content: "";
  position: absolute;
  inset-inline: 0;
  height: 8px;
  background: radial-gradient(circle at 50% 0, transparent 4px, var(--paper) 4.5px) 0 0 / 14px 8px round;
}

main::before { top: -7px }
main::after { bottom: -7px; scale: 1 -1 }

header {
  display: flex;
  flex-wrap: wrap;
  justify-content: space-between;
  align-items: center;
  gap: 0.75rem 2rem;
  padding: 1.1rem var(--gutter) 1rem;
  border-bottom: 4px double var(--print);
}

hgroup p { color: var(--print-faint) }
h1 { font-size: clamp(1.7rem, 5vw, 2.6rem); line-height: 1.1; letter-spacing: -0.01em }

.counterfoil { display: flex; align-items: center; gap: 1rem }
.serial { color: var(--red-pen); font: 1.35rem var(--font-typed) }

.lost-slip {
  padding: 0.6rem var(--gutter);
  border-bottom: 1px solid var(--print);
  color: var(--red-pen);
}

.sheet {
  display: grid;
  grid-template-columns: minmax(0, 1fr) 17rem;
}

aside { border-left: 4px double var(--red-pen) }

.pinned {
  display: grid;
  gap: 0.9rem;
  padding: 0.75rem 1.25rem 1rem;
}

@media screen {
  .pinned { position: sticky; top: 0; max-height: 100dvh; overflow-y: auto }
}

/* With no room at the side, the margin runs along the foot of the window. */
@media screen and (width < 60rem) {
  .sheet { display: block }
  .specimen { display: none }
  aside { border-left: 0; border-top: 4px double var(--red-pen); background: var(--paper) }
  .pinned { padding: 0.4rem var(--gutter) 0.6rem }
}

@media screen and (width < 60rem) and (height > 30rem) {
  aside { position: sticky; bottom: 0 }
}

@media screen and (width < 44rem) {
  main { --gutter: 1rem; width: calc(100% - 0.75rem); margin-block: 1rem }
}

@media print {
  main { --gutter: 1rem; width: 100%; margin: 0; border: 1px solid var(--print); box-shadow: none }
  main::before, main::after, .counterfoil :global(button) { display: none }
}
