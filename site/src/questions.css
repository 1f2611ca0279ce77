header {
  display: flex;
  justify-content: space-between;
  align-items: baseline;
  gap: 1rem;
  padding: 0.35rem var(--gutter);
  border-block: 1px solid var(--print);
  background: var(--paper-shade);
}

section:first-child header { border-top: 0 }
h2.caption { font-size: 0.95rem }
header span { color: var(--print-faint); text-align: end }
header .cost-feel, header .cost-destroy { color: var(--red-pen) }

:is(.check, .closed) + :is(.check, .closed) {
  border-top: 1px solid var(--rule);
}

.check {
  display: grid;
  grid-template: "numeral words unsure" "signs signs signs" / auto 1fr auto;
  align-items: start;
  gap: 0.7rem 0.75rem;
  padding: 0.9rem var(--gutter) 1.1rem;
  scroll-margin-block: 2.5rem 1.5rem;
}

.asking {
  background: var(--paper-bright);
  box-shadow: inset 5px 0 var(--blue-pen);
}

h3 { font-size: 1.25rem; line-height: 1.3 }
.method { color: var(--print-faint); font-size: 1rem }
.asking .method { color: var(--print) }
.asking.from-memory .method { color: var(--red-pen) }

.numeral {
  flex: none;
  display: grid;
  place-items: center;
  width: 1.6rem;
  height: 1.6rem;
  border: 1px solid;
  border-radius: 50%;
  font: 700 0.9rem/1 var(--font-label);
}

.asking .numeral {
  border-color: var(--blue-pen);
  background: var(--blue-pen);
  color: white;
}

.signs {
  grid-area: signs;
  display: grid;
  grid-auto-flow: column;
  grid-auto-columns: 1fr;
  gap: 0.5rem;
}

.unsure { grid-area: unsure }

.closed {
  display: flex;
  align-items: baseline;
  gap: 0.75rem;
  padding: 0.45rem var(--gutter);
  color: var(--print-faint);
  white-space: nowrap;
}

.leader { flex: 1; border-bottom: 2px dotted var(--rule) }
.closed em { font-size: 0.9rem; text-align: end; white-space: normal }

@media screen and (width < 44rem) {
  .check { grid-template: "numeral words" "signs signs" "unsure unsure" / auto 1fr; row-gap: 0.5rem }
  .signs { grid-auto-flow: row }
}

/* On paper each check takes one line, so that a slip fits on a sheet. */
@media print {
  .check { display: flex; align-items: center; padding-block: 0.45rem }
  hgroup { flex: 1 }
  h3 { font-size: 1.05rem }
  .method, :is(.signs, .unsure):not(:has(:global([aria-pressed="true"]))) { display: none }
}
