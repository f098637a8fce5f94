@import "stet/look";

@palette { color: #0f6b5c; gray: warm }

:root {
  --font-heading: "Iowan Old Style", "Palatino Linotype", Georgia, serif;
  --font-code: ui-monospace, "SF Mono", Consolas, "Liberation Mono", monospace;
  --highlight: light-dark(#17a589, #3fd0b2);
}

h1 { font-size: 2rem }

.batch { font-family: var(--font-code); white-space: nowrap }

.two-lines { display: grid }
.two-lines > small { color: var(--muted-foreground); font-weight: normal }
