svg { position: absolute; left: 0; width: 100%; }

.houses { bottom: 0; height: 240px; }
.onlookers { bottom: 0; height: 100px; fill: #a79bbd; }
.bunting { top: 0; height: 60px; }

.roof { fill: #bfaec4; }
.string { fill: none; stroke: #8f86a6; stroke-width: 1.5; }
.white { fill: white; opacity: 0.75; }
.rose { fill: #eda3b4; }
.lilac { fill: #b9a6e0; }
