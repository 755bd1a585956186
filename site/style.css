@import "stet/look";

@palette { color: #2c6e49; gray: warm }

:root {
  --font-heading: "Iowan Old Style", Charter, "Palatino Linotype", Georgia, serif;
  --font-size: 14px;

  --paper: #f6efdf;
  --farm: #efc75e;
  --furrow: #d9a73c;
  --village: #d49a6a;
  --grazing: #d9dda0;
  --tuft: #939c55;
  --alarm: #d8350f;
  --weak-forest: #ffe9b0;
  --old-forest: #23603c;
}

:root { background: light-dark(#efeadd, #141712) }

.mix-0 { --leaf: #7fc45a }
.mix-1 { --leaf: #b9cf45 }
.mix-2 { --leaf: #3fae7c }
.mix-3 { --leaf: #62b5b8 }

/* A group of linked patches takes its color from its leader, and so keeps it as others join. */
.group-0 { --group: #2458c5 }
.group-1 { --group: #8a3fc2 }
.group-2 { --group: #0a7f8c }
.group-3 { --group: #8c5a1e }
.group-4 { --group: #4f46a5 }
.group-5 { --group: #0f6fa8 }
.group-6 { --group: #b92d82 }
.group-7 { --group: #475b70 }
.group-8 { --group: #772d52 }

.panel {
  display: grid;
  align-content: start;
  gap: 10px;
  min-width: 0;
  padding: 14px;
  border: 1px solid var(--border);
  border-radius: 12px;
  background: var(--card);
}
.panel h2 { margin: 0; font-family: var(--font-heading); font-size: 1.2rem }
.panel > header {
  display: flex;
  flex-wrap: wrap;
  align-items: baseline;
  justify-content: space-between;
  gap: 4px 8px;
}
.panel small { color: var(--muted-foreground) }
.panel p { margin: 0 }

/* One of a few large buttons, with a picture and some lines of text. */
.choice {
  justify-content: start;
  display: flex;
  align-items: center;
  gap: 10px;
  padding: 7px 9px;
  border: 1px solid var(--border);
  border-radius: 9px;
  line-height: 1.3;
  text-align: start;
}
.choice:hover { background: var(--muted) }
.choice[aria-pressed="true"] {
  border-color: var(--primary);
  box-shadow: 0 0 0 1px var(--primary);
  background: color-mix(in oklab, var(--primary) 9%, var(--card));
}
.choice strong { display: block; overflow-wrap: anywhere }
.choice small { display: block; color: var(--muted-foreground); font-size: 0.82rem }

.field-pairs { display: grid; grid-template-columns: 1fr 1fr; gap: 12px 16px }
.field-pairs input { width: 100%; min-width: 0 }

/* On the other side, a toast would cover the weak cells. */
.toasts { --toasts-inset: auto auto 1rem 1rem }

/* The map's zoom buttons go below it, where they hide no cells. */
.zoomable { overflow: visible }
.zoomable .zoomable-buttons { inset: calc(100% + 6px) 10px auto auto }
.zoomable .zoomable-buttons button { width: 30px; min-width: 0; height: 30px; min-height: 0 }

/* A map that glided would fall behind the keyboard's cursor. */
.zoomable:has(#surface:focus) :is(.zoomable-fit, .zoomable-picture) { transition: none }
