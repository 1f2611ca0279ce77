header {
  display: flex;
  justify-content: space-between;
  padding-bottom: 0.3rem;
  border-bottom: 1px solid var(--print);
}

.tally { color: var(--red-pen) }
ul { padding: 0; list-style: none }

/* Each row has room for its note already, so that the list keeps still as it's ruled through. */
li {
  display: grid;
  align-content: center;
  justify-items: start;
  min-height: 2.4rem;
  margin: 0;
  border-bottom: 1px solid var(--rule);
  line-height: 1.1;
}

.cause { position: relative; font-size: 1.05rem; transition: color 0.4s }
.ruled-out { color: var(--print-faint) }
small { color: var(--red-pen); font: 0.72rem/1.2 var(--font-typed) }

.cause::after {
  content: "";
  position: absolute;
  inset: 52% -0.3em auto;
  border-top: 2px solid var(--red-pen);
  rotate: -1.2deg;
  scale: 0 1;
  transform-origin: left;
  transition: scale 0.4s ease-out;
}

li:nth-child(3n) .cause::after { rotate: 0.8deg }
.ruled-out .cause::after { scale: 1 }
.ringed { color: var(--blue-pen) }

.ringed .cause::before {
  content: "";
  position: absolute;
  inset: -0.3em -0.6em;
  border: 2px solid;
  border-radius: 45% 55% 50% 40% / 60% 50% 55% 45%;
  rotate: -1.5deg;
}

@media screen and (width < 60rem) {
  header { padding: 0; border: 0 }
  ul { display: flex; flex-wrap: wrap; gap: 0.25rem 0.8rem; margin-top: 0.25rem }
  li { min-height: 0; border: 0 }
  small, .sr-only { position: absolute; width: 1px; height: 1px; overflow: hidden; clip-path: inset(50%) }
  .cause { font-size: 0.87rem }
  .cause::after { border-top-width: 1.5px; inset-inline: -0.1em }
  .ringed .cause::before { inset: -0.2em -0.4em; border-width: 1px }
}
