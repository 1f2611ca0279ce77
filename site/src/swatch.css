.piece { display: block; width: 100%; max-width: 9.5rem }
.piece > path { fill: var(--cocoa); stroke: var(--cocoa-deep); stroke-width: 0.6; stroke-linejoin: round }
.symbol { display: block; width: 2.3rem; height: 2.3rem; color: var(--print); stroke-width: 1.2 }
.dial { fill: none; stroke: currentColor; stroke-width: 1.8; stroke-linecap: round }
.minutes { fill: var(--print-faint) }
