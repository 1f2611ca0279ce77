.edge { fill: var(--cocoa-deep) }
.top { fill: var(--cocoa) }
.shine { fill: var(--cocoa-shine) }
.haze { fill: var(--bloom); opacity: 0.28 }
.blotch { fill: var(--bloom); fill-opacity: 0.5; stroke: var(--bloom); stroke-width: 0.7; opacity: 0.8 }
.dust { fill: white; opacity: 0.85 }
.speck { fill: #120703 }
.lump { fill: var(--cocoa-deep); stroke: var(--cocoa-shine); stroke-width: 0.7 }
.bead { fill: var(--cocoa-shine); stroke: #fffa; stroke-width: 0.4 }
.grain { fill: var(--bloom); stroke: var(--cocoa-deep); stroke-width: 0.5; opacity: 0.7 }

.ridge, .streak, .fingerprint, .smear { fill: none; stroke-linecap: round }
.ridge { stroke: var(--cocoa-deep); stroke-width: 3 }
.streak { stroke: var(--bloom); opacity: 0.7 }
.fingerprint { stroke: var(--bloom); stroke-width: 0.8; stroke-dasharray: 14 2 7 2; opacity: 0.7 }
.smear { stroke: var(--cocoa-shine); stroke-width: 4 }
