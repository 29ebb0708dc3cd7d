button { font-weight: 600; }
button[aria-pressed="true"] { text-decoration: underline 3px; }
