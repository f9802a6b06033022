/* The pen and the paints that all the drawings share. */
.comic {
  display: block;
  width: 100%;
  fill: none;
  stroke: var(--ink);
  stroke-width: 2.5;
  stroke-linecap: round;
  stroke-linejoin: round;
}

.comic .backdrop { stroke: #2b2a3d30; stroke-width: 2 }
.comic .rain { stroke: #4b83d4; stroke-dasharray: 9 21; stroke-dashoffset: calc(var(--phase) * 1px) }
.comic .puddle { fill: #8fc0ee; stroke: none; opacity: 0.85 }
.comic .sleeve { stroke: var(--raincoat) }
.comic .shine { stroke: #ffffff90; stroke-width: 3.5 }
.comic .blush { stroke: #f59d94; stroke-width: 6 }

.comic .ink { fill: var(--ink) }
.comic .white { fill: #fffdf6 }
.comic .gray { fill: #b9c0cf }
.comic .skin { fill: #fbd3b0 }
.comic .red { fill: #e5534f }
.comic .pink { fill: #f7a8bb }
.comic .orange { fill: #f39a45 }
.comic .yellow { fill: var(--raincoat) }
.comic .green { fill: #63b35d }
.comic .teal { fill: #46b3ac }
.comic .blue { fill: #6f9fe8 }
.comic .purple { fill: #9a72d4 }
.comic .brown { fill: #a8703f }
.comic .tan { fill: #e3b573 }
