/* The gaps show the background, and so rule the boxes however they wrap. */
.particulars {
  display: flex;
  flex-wrap: wrap;
  gap: 1px;
  border-bottom: 1px solid var(--print);
  background: var(--rule);
}

.particulars > div {
  flex: 1 1 auto;
  padding: 0.5rem var(--gutter);
  background: var(--paper);
}

.particulars > .meanwhile { flex-grow: 20 }
.caption { color: var(--print-faint) }
b { white-space: nowrap }
.kinds { display: flex; gap: 1.1rem }
label { margin: 0; font: inherit; cursor: pointer }
