.face { display: block; width: var(--face-size, 100%) }
rect { fill: var(--die); stroke: var(--ink); stroke-width: 2.2; transition: fill 0.5s }
circle { fill: white; transition: fill 0.5s }
.spent rect { fill: transparent; stroke: #a39fae; stroke-dasharray: 4 4 }
.spent circle { fill: #2b2a3d24 }
