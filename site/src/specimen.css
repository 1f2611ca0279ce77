svg { display: block; width: 100%; margin-block: 0.4rem 0.6rem; overflow: visible; rotate: -2deg }
.paper { fill: white; stroke: var(--rule); stroke-width: 0.6 }

figcaption { display: flex; justify-content: space-between; align-items: baseline; color: var(--print) }
.condition { color: var(--red-pen); font-size: 0.95rem }
.wear-intact .condition { color: var(--green-pen) }

/* A broken strip is drawn twice, and each copy is cut along the same crack. */
.half { transform-box: fill-box; transform-origin: center; animation: snap 0.25s 0.3s ease-out backwards }

.left {
  clip-path: polygon(0 0, 50% 0, 47% 30%, 52% 55%, 48% 80%, 50% 100%, 0 100%) fill-box;
  transform: translateX(-3px) rotate(-4deg);
}

.right {
  clip-path: polygon(100% 0, 50% 0, 47% 30%, 52% 55%, 48% 80%, 50% 100%, 100% 100%) fill-box;
  transform: translateX(3px) rotate(5deg);
}

.wear-tasted .right {
  clip-path: polygon(100% 0, 74% 0, 72% 25%, 66% 35%, 64% 60%, 57% 66%, 54% 100%, 100% 100%) fill-box;
}

@keyframes snap {
  from { transform: none }
}
