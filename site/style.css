@import "stet/look";

/* Moss and mud. */
@palette { color: #3f6b3a; gray: warm }

:root {
  --font-heading: "Iowan Old Style", "Palatino Linotype", Georgia, "Liberation Serif", serif;
  --mud: #6b5238;
  --notice: light-dark(#c2410c, #fb923c);  /* It marks where more counting would help. */
}

h1 { font-size: 2rem }
h2 { font-family: var(--font-heading); font-size: 1.35rem }

/* Each group of plants has the same color wherever it's drawn. */
.group-trees { --group: #3f7d52 }
.group-shrubs { --group: #9a6aa8 }
.group-herbs { --group: #d9a326 }
.group-aquatics { --group: #4a90c0 }
.group-spores { --group: #a9744c }

.field-pair { display: grid; grid-template-columns: 2fr 1fr; gap: 1rem; align-items: start }
.account-link { color: inherit; text-decoration: none }

main > hgroup { margin-bottom: 1rem }

/* A main column, with a narrow one beside it if there's room. */
.with-aside { display: grid; grid-template-columns: minmax(0, 1fr); gap: 2rem; align-items: start }

@media (min-width: 60rem) {
  /* A pollen diagram needs a wider page than the look's. */
  .shell > header { padding-inline: max(2.5rem, (100% - 83rem) / 2) }
  .shell > main:not(.narrow) { max-width: 88rem; padding-inline: 2.5rem }

  .with-aside { grid-template-columns: minmax(0, 1fr) 24rem }
}

@media screen {
  .long-table { max-height: 68vh }
}

/* Signing in */
.doorstep { padding-top: 12vh }
.sign-in { width: 100%; max-width: 26rem; margin-inline: auto }
.signed-out { visibility: hidden }
.sign-in-again { width: 28rem; border: 0; background: none; box-shadow: none }
.sign-in-again[open] { display: grid; gap: 1rem }
.sign-in-again > .row { order: -1 }
.sign-in-again::backdrop { background: var(--background) }
