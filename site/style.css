@import "stet/look";

@palette { color: #7a2048; gray: warm }

:root {
  --ink: #2b2140;
  --paper: #fffaf0;
  --velvet: #7a2048;
  --gold: #ffcf56;
  --radius: 10px;
  --font-heading: Rockwell, "Roboto Slab", Georgia, "DejaVu Serif", serif;
}

.coat-red { --coat: #e5383b; }
.coat-blue { --coat: #2f7de1; }
.coat-yellow { --coat: #ffd21f; }
.coat-green { --coat: #35b261; }

body { background: var(--paper); color: var(--ink); }

main { display: grid; grid-template: auto 13rem / minmax(0, 1fr); overflow-x: clip; }
