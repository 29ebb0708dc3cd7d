@import "stet/look";

@palette { color: #43b9d8 }

:root {
  color-scheme: dark;
  --radius: 12px;
  --font-heading: "Iowan Old Style", "Palatino Linotype", Palatino, Georgia, serif;
}

body {
  margin: 0;
  background: #051a31;
}

main {
  position: fixed;
  inset: 0;
  overflow: hidden;
}

#sea {
  position: absolute;
  inset: 0;
  width: 100%;
  height: 100%;
  touch-action: none;
}
