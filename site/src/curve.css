figure { padding: 1rem var(--gutter); border-top: 1px solid var(--rule); break-inside: avoid }
figcaption, small { color: var(--print-faint) }

svg { display: block; width: 100%; height: 5rem; margin-top: 0.6rem; border-bottom: 1px solid var(--print) }
.area { fill: var(--cocoa); opacity: 0.16 }
.line { fill: none; stroke: var(--cocoa-deep); stroke-width: 3; vector-effect: non-scaling-stroke }

ol { display: grid; grid-template-columns: repeat(3, 1fr); padding: 0.4rem 0 0 }
li { display: grid; margin: 0; text-align: center; line-height: 1.3 }
b { font-size: 1.2rem }
