h2.caption {
  padding: 0.35rem var(--gutter);
  border-block: 1px solid var(--print);
  background: var(--paper-shade);
  font-size: 0.95rem;
  break-after: avoid;
}

.lost-record { padding: 0.6rem var(--gutter) 0; color: var(--red-pen) }
.record { padding: 0.25rem var(--gutter) 0.75rem }
.record :global(:is(th, td)) { border-color: var(--rule); background: var(--paper); vertical-align: baseline }
.record :global(tr) { --row-background: var(--paper); border-color: var(--rule); break-inside: avoid }
.record :global(tr > :first-child) { white-space: nowrap }

/* The columns between the strip's number and its button give way, so that the button stays in view. */
.record :global(tr > :not(:first-child, :last-child)) { min-width: 0; white-space: normal; line-height: 1.3 }

/* The last column has only the Remove buttons. */
@media print {
  .record :global(tr > :last-child) { display: none }
}
