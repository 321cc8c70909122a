@import "stet/look";

@palette { color: #2c6a5d; gray: warm }

:root {
  --font-heading: "Iowan Old Style", "Palatino Linotype", Palatino, Georgia, "Liberation Serif", serif;
  --nav-height: 0px;
  --font-size: 15px;
  --background: light-dark(#f8f4ec, #171614);
  --brass: light-dark(#8a6210, #e0b455);
  --early: light-dark(#1f62b0, #8cbcf5);
  --late: light-dark(#b23c17, #f5a283);
  --right: light-dark(#27713f, #86cf9b);
}

h1, h2, h3 { font-family: var(--font-heading); font-weight: 600; letter-spacing: -0.01em }

/* A card's standing, or its mark, sets the color of whatever is drawn for it. */
[data-tone] { --tone: var(--muted-foreground) }
[data-tone="anchor"] { --tone: var(--brass) }
[data-tone="learning"], [data-tone="right"] { --tone: var(--right) }
[data-tone="early"] { --tone: var(--early) }
[data-tone="late"] { --tone: var(--late) }
[data-tone="barred"] { --tone: light-dark(#a3316f, #f0a0cb) }
[data-tone="doubted"] { --tone: light-dark(#7a3fa0, #cfa6ec) }

/* The gallery wall that cards hang on, which is dark in either color scheme. */
.wall {
  color-scheme: dark;
  color: #f1ead9;
  background: radial-gradient(120% 140% at 50% 0, #2f564e, #1a332f 70%);
  border-radius: 14px;
  padding: 1.25rem;
}

/* Cards side by side, or one above another on a narrow screen. */
.hang {
  display: flex;
  justify-content: center;
  gap: 12px;
  list-style: none;
  margin: 0;
  padding: 0;
}

.hang > li { flex: 0 1 var(--card-width, 150px); min-width: 0; margin: 0 }

.heading { display: flex; flex-wrap: wrap; align-items: end; justify-content: space-between; gap: 0.75rem 2rem }
.heading hgroup { flex: 1 1 26rem }
.heading p { color: var(--muted-foreground); max-width: 46rem }

/* The look moves the nav to the bottom at this width, and the hand has to sit above it. */
@media (width <= 48rem) {
  :root { --nav-height: 3.5rem }
}

@media (width < 960px) {
  .wall { padding: 0.75rem }
  .hang { flex-direction: column; gap: 8px }
  .hang > li { flex: none }
}
