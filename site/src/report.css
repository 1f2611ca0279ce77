.band {
  padding: 0.4rem var(--gutter);
  background: var(--print);
  color: var(--paper);
  font-size: 0.95rem;
}

.summary {
  display: flex;
  flex-wrap: wrap;
  align-items: center;
  gap: 1rem 2rem;
  padding: 1.4rem var(--gutter);
  overflow: clip;
}

hgroup { flex: 1 1 18rem; display: grid; gap: 0.3rem }
hgroup p { color: inherit; font-size: 1.05rem }
hgroup .caption { font-size: 0.8rem }
p.caption, .checks-to-retry { color: var(--print-faint) }
h3, h4 { color: var(--blue-pen); font-style: italic; line-height: 1.1 }
h3 { font-size: clamp(1.8rem, 5vw, 2.4rem) }
h4 { font-size: 1.35rem }

.stamp {
  display: grid;
  justify-items: center;
  padding: 0.5rem 1.1rem 0.35rem;
  border: 5px double;
  border-radius: 0.6rem;
  color: var(--green-pen);
  rotate: -6deg;
  animation: stamp 0.25s 0.45s ease-in backwards;
}

.stamp strong { font: 700 2.2rem/1.05 var(--font-label); letter-spacing: 0.06em; text-transform: uppercase }
.outlook-no { color: var(--red-pen) }
.outlook-uncertain { color: #8a5600 }

@keyframes stamp {
  from { scale: 1.8; opacity: 0 }
}

.taste-first {
  padding: 0.8rem var(--gutter);
  border-top: 1px solid var(--rule);
  background: var(--paper-shade);
  font-size: 1.05rem;
  break-after: avoid;
}

article {
  display: grid;
  grid-template-columns: 8rem 1fr;
  align-items: baseline;
  gap: 0.5rem 1rem;
  padding: 1rem var(--gutter) 1.1rem;
  border-top: 1px solid var(--rule);
}

article header { grid-column: 1 / -1 }
ol { padding-left: 1.2rem }
li::marker { font: 700 0.95rem var(--font-label) }
.try-next, .earlier-taste { font-weight: 700 }
.against, p.tried { color: var(--red-pen); font: 0.85rem/1.6 var(--font-typed) }
.lost, .caution, .earlier-taste { color: var(--red-pen) }

footer {
  display: flex;
  flex-wrap: wrap;
  gap: 0.6rem;
  padding: 1rem var(--gutter) 1.25rem;
  border-top: 1px solid var(--print);
}

@media screen and (width < 44rem) {
  article { grid-template-columns: 1fr; gap: 0.2rem }
  article .caption { margin-top: 0.4rem }
}

@media print {
  footer { display: none }
  .summary, article { padding-block: 0.7rem; break-inside: avoid }
  .stamp { animation: none }
}
