h2.caption {
  padding: 0.35rem var(--gutter);
  border-block: 1px solid var(--print);
  background: var(--paper-shade);
  font-size: 0.95rem;
  break-after: avoid;
}
