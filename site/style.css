@import "stet/look";

@palette { color: #9a4a26; gray: warm }

:root {
  --font-heading: "Iowan Old Style", "Palatino Linotype", Palatino, Charter, Georgia, serif;
  --radius: 10px;
  --paper: light-dark(#f5f0e8, #191614);
  --clay: #dccbb4;
}

body { background: var(--paper); }
