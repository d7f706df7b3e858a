@import "stet/look";

@palette { color: #1f6b45; gray: warm }

:root {
  --font-heading: "Iowan Old Style", "Palatino Linotype", Palatino, Georgia, serif;
  --radius: 8px;
  --tape: #d11f2f;
  --paper: light-dark(#f6f1e2, #191c19);
  --sheet: light-dark(#fffdf6, #242823);
  --note: light-dark(#fdf1c2, #3b3520);
  --lawful: light-dark(#1c7440, #7fd6a0);
  --unlawful: light-dark(#b81626, #ff9aa2);
}

html, body { background: var(--paper) }

/* A question may hold a park's name, which needn't have a space in it. */
dialog { overflow-wrap: anywhere }

.paint-red { --paint: #a8412f; --on-paint: #fff }
.paint-blue { --paint: #2b5fa8; --on-paint: #fff }
.paint-green { --paint: #23714a; --on-paint: #fff }
.paint-yellow { --paint: #efb92c; --on-paint: #3d2f05 }

@media (prefers-reduced-motion: reduce) {
  *, ::before, ::after { animation: none !important; transition: none !important }
}
