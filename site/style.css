@import "stet/look";

@palette { color: #43b9d8 }

:root {
  color-scheme: dark;
  --radius: 12px;
  --font-heading: "Iowan Old Style", "Palatino Linotype", Palatino, Georgia, serif;
}

/* The page is always dark, and takes these from the sea. */
:root:has(.dark) {
  --background: #051a31;
  --card: #0c2947;
  --secondary: #1b4c7c;
  --accent: #1b4c7c;
  --muted: #16406a;
  --muted-foreground: #b9d6ea;
  --border: #2f567c;
  --input: #6f97bb;
}

body {
  margin: 0;
}

main {
  position: fixed;
  inset: 0;
  overflow: hidden;
}

#sea {
  position: absolute;
  inset: 0;
  width: 100%;
  height: 100%;
  touch-action: none;
}

main dialog {
  width: min(36rem, 100vw - 1.5rem);
  max-width: none;
  padding-bottom: 0;
  border: 1px solid rgb(190 235 255 / 0.2);
  background: #0c2947;
}

main dialog::backdrop {
  background: rgb(5 22 44 / 0.35);
  backdrop-filter: none;
}

main button.primary {
  background: #a8f3ee;
  color: #08203a;
}
