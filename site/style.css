@import "stet/look";
@palette { color: #7a4524; gray: warm }

:root {
  --paper: #f1e7cf;
  --panel: #f9f2e0;
  --ink: #3b2d24;
  --faded: #6f5d4b;
  --rule: #d6c7a4;
  --radius: 6px;
  --font-sans: "Iowan Old Style", "Palatino Linotype", Palatino, Georgia, serif;
  --font-heading: var(--font-sans);
}

body { margin: 0; color: var(--ink); background: var(--paper); }

main {
  display: grid;
  grid-template: "top side" auto "map side" minmax(0, 1fr) "tools side" auto / minmax(0, 1fr) auto;
  height: 100dvh;
}

main > header { grid-area: top; display: flex; flex-wrap: wrap; align-items: center; justify-content: space-between; gap: 6px 16px; padding: 8px 14px 2px; }
h1 { margin: 0; font-size: 1.3rem; font-style: italic; }

.map { grid-area: map; position: relative; overflow: hidden; }
.map canvas { position: absolute; inset: 0; width: 100%; height: 100%; touch-action: none; }
.no-gpu { position: absolute; inset: 40% 0 auto; text-align: center; }
