.lettering { display: block; width: 100%; fill: none; stroke-linecap: round; stroke-linejoin: round }
.edge { stroke: var(--ink); stroke-width: 9 }
.paint { stroke: var(--raincoat); stroke-width: 4.5 }
.gloomy .paint { stroke: #b3c0e2 }
