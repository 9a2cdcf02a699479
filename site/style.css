@import "stet/look";

/* The blue of deep water, on the warm gray of old paper. */
@palette { color: #1d5c7a; gray: warm }

:root {
  --font-story: "Iowan Old Style", "Palatino Linotype", Palatino, Charter, Georgia, "Liberation Serif", serif;
  --font-heading: var(--font-story);
  --font-size: 16px;
  --radius: 10px;
}

h1 { font-size: 2rem; overflow-wrap: anywhere }
h2 { font-size: 1.35rem }
.brand { font-family: var(--font-story); font-size: 1.2rem }
.slim { max-width: 32rem }

/* Signing in */

.welcome { display: grid; gap: 2rem; max-width: 60rem; margin-inline: auto; padding: 2rem 1rem }
.sign-in { width: 100%; max-width: 24rem; margin-inline: auto }
.signed-out { visibility: hidden }
.sign-in-again { width: 26rem; border: 0; background: none; box-shadow: none }
.sign-in-again[open] { display: grid; gap: 1rem }
.sign-in-again > .row { order: -1 }
.sign-in-again::backdrop { background: var(--background) }
fieldset[name=code] { display: contents }
