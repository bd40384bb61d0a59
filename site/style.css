@import "stet/look";

@palette { color: #17605a; gray: warm }

:root {
  --font-heading: "Iowan Old Style", "Palatino Linotype", Palatino, Charter, Georgia, serif;
  --ewe: #c8500e;
  --lamb: #1f6fc0;
}

body { background: light-dark(#f5eddc, #1e1a15) }
