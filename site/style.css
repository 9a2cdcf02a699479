@import "stet/look";

/* The blue of deep water, on the warm gray of old paper. */
@palette { color: #1d5c7a; gray: warm }

:root {
  --font-story: "Iowan Old Style", "Palatino Linotype", Palatino, Charter, Georgia, "Liberation Serif", serif;
  --font-heading: var(--font-story);
  --font-size: 16px;
  --radius: 10px;
}

h1 { font-size: 2rem; overflow-wrap: anywhere }
h2 { font: 700 1.5rem/1.25 var(--font-story) }
.brand { font-family: var(--font-story); font-size: 1.2rem }
.slim { max-width: 32rem }

/* The book and the bookmark */

.cover { border: 1px solid var(--border); border-radius: calc(var(--radius) * 1.5); overflow: hidden; background: var(--card) }
.cover > .row { --gap: .75rem 1.25rem; padding: 1rem 1.5rem }
.ribbon > svg { fill: #b8452f; color: #b8452f }
.stepper { display: flex; gap: .75rem; align-items: center; justify-content: center }
.stepper input { width: 7rem; height: 4rem; text-align: center; font: 2rem var(--font-story) }

/* Characters and places */

.story { font: 1.15rem/1.5 var(--font-story); overflow-wrap: anywhere }
.count { font: .95rem var(--font-sans); color: var(--muted-foreground); margin-inline-start: .25rem }
.toolbar select { width: auto }

.emblem { flex: none; width: 2.5rem; height: 2.5rem; font-size: .95rem }
.emblem.place { display: grid; place-items: center; border-radius: var(--radius); background: var(--success-soft); color: var(--success) }

.entries { display: grid; grid-template-columns: repeat(auto-fill, minmax(min(18rem, 100%), 1fr)); gap: 1rem; padding: 0; list-style: none }
.entries > li { position: relative; display: flex; flex-direction: column; gap: .6rem; margin: 0 }
.entries > li:hover { border-color: var(--ring) }
.entries small { margin-top: auto }
.entry-name { display: flex; gap: .75rem; align-items: center }
.entry-name h3 { font: 700 1.25rem/1.2 var(--font-story); overflow-wrap: anywhere }
.entry-name a { color: inherit; text-decoration: none }
.entry-name a::after { content: ""; position: absolute; inset: 0 }
.entry-name .badge { margin-inline-start: auto }
.gist { display: -webkit-box; -webkit-box-orient: vertical; -webkit-line-clamp: 3; overflow: hidden; font-size: 1.05rem }

/* Signing in */

.welcome { display: grid; gap: 2rem; max-width: 60rem; margin-inline: auto; padding: 2rem 1rem }
.welcome h1 { font-size: clamp(2rem, 5vw, 3.25rem); line-height: 1.1 }
.welcome > .stack:first-child p { font: 1.25rem/1.5 var(--font-story) }
@media (min-width: 50rem) { .welcome { grid-template-columns: 1fr 24rem; gap: 4rem; align-items: center; padding-top: 4rem } }
.sign-in { width: 100%; max-width: 24rem; margin-inline: auto }
.signed-out { visibility: hidden }
.sign-in-again { width: 26rem; border: 0; background: none; box-shadow: none }
.sign-in-again[open] { display: grid; gap: 1rem }
.sign-in-again > .row { order: -1 }
.sign-in-again::backdrop { background: var(--background) }
fieldset[name=code] { display: contents }
