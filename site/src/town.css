svg { position: absolute; left: 0; width: 100%; max-height: 100%; }

.houses { bottom: 0; height: 15rem; }
.onlookers { bottom: 0; height: 6.25rem; fill: #a79bbd; }
.bunting { top: 0; height: 3.75rem; }

.roof { fill: #bfaec4; }
.string { fill: none; stroke: #8f86a6; stroke-width: 1.5; }
.white { fill: white; opacity: 0.75; }
.rose { fill: #eda3b4; }
.lilac { fill: #b9a6e0; }
