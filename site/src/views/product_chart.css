.frame { --chart-height: 11rem; display: flex }
.blank { display: grid; place-items: center; min-height: 11rem; text-align: center }
path { fill: none; stroke: var(--seller); stroke-width: 2.2 }
.filled { stroke-width: 1.5; stroke-dasharray: 3 5 }
.dot { fill: var(--seller); stroke: var(--seller); stroke-width: 1.5 }
.hollow { fill: var(--sheet) }
