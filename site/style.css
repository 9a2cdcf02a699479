@import "stet/look";

/* The blue of deep water, on the warm gray of old paper. */
@palette { color: #1d5c7a; gray: warm }

:root {
  --font-story: "Iowan Old Style", "Palatino Linotype", Palatino, Charter, Georgia, "Liberation Serif", serif;
  --font-heading: var(--font-story);
  --font-size: 16px;
  --radius: 10px;
}

h1 { font-size: 2rem; overflow-wrap: anywhere }
h2 { font: 700 1.5rem/1.25 var(--font-story) }
.empty h1, .empty h2 { font-size: 1.5rem; color: var(--foreground) }
.brand { font-family: var(--font-story); font-size: 1.2rem }
main.flow > .stack, main.flow > .toolbar { margin-top: 1.75rem }
main.flow section { border-color: var(--border); border-top-width: 1px }
.slim { max-width: 32rem }

/* The top bar has to fit a librarian's five links on a tablet. */

.my-name { max-width: 9rem; overflow: hidden; text-overflow: ellipsis }
@media (max-width: 70rem) { .my-name { display: none } }
@media (max-width: 24rem), (min-width: 48rem) and (max-width: 62rem) { .brand > span { display: none } }
@media (min-width: 48rem) and (max-width: 56rem) { .shell > header nav svg { display: none } }

/* The book and the bookmark */

.cover { border: 1px solid var(--border); border-radius: calc(var(--radius) * 1.5); overflow: hidden; background: var(--card) }
.cover > .row { --gap: .75rem 1.25rem; padding: 1rem 1.5rem }
.ribbon > svg { fill: #b8452f; color: #b8452f }
/* The dialog can be opened from the top bar, whose text doesn't wrap. */
dialog { white-space: normal }
dialog form > p { margin: 0 }
.stepper { display: flex; gap: .75rem; align-items: center; justify-content: center }
.stepper input { width: 7rem; height: 4rem; text-align: center; font: 2rem var(--font-story) }

/* Characters and places */

.story { font: 1.15rem/1.5 var(--font-story); overflow-wrap: anywhere }
.count { font: .95rem var(--font-sans); color: var(--muted-foreground); margin-inline-start: .25rem }
.toolbar .search { flex: 1 1 16rem; max-width: 28rem }
.toolbar select { width: auto }

.emblem { flex: none; width: 2.5rem; height: 2.5rem; font-size: .95rem }
.emblem.place { display: grid; place-items: center; border-radius: var(--radius); background: var(--success-soft); color: var(--success) }

.entries { display: grid; grid-template-columns: repeat(auto-fill, minmax(min(18rem, 100%), 1fr)); gap: 1rem; padding: 0; list-style: none }
.entries > li { position: relative; display: flex; flex-direction: column; gap: .6rem; margin: 0 }
.entries > li:hover { border-color: var(--ring) }
.entries > li > * { margin-block: 0 }
.entries > li > small { margin-top: auto }
.entry-name { display: flex; gap: .75rem; align-items: center }
.entry-name h3 { margin: 0; font: 700 1.25rem/1.2 var(--font-story); overflow-wrap: anywhere }
.entry-name a { color: inherit; text-decoration: none }
.entry-name a::after { content: ""; position: absolute; inset: 0 }
.entry-name .badge { margin-inline-start: auto }
.other-names { max-height: 10rem; overflow-y: auto; color: var(--muted-foreground); overflow-wrap: anywhere }
.entries .other-names { display: -webkit-box; -webkit-box-orient: vertical; -webkit-line-clamp: 2; overflow: hidden; font-size: .9rem }
.gist { display: -webkit-box; -webkit-box-orient: vertical; -webkit-line-clamp: 3; overflow: hidden; font-size: 1.05rem }

.entry-heading { display: flex; gap: 1rem; align-items: center }
.entry-heading hgroup { flex: 1 1 12rem }
.entry-heading .emblem { width: 4rem; height: 4rem; font-size: 1.5rem }
.entry-heading .emblem svg { width: 2rem; height: 2rem }
.with-aside { display: grid; grid-template-columns: minmax(0, 1fr); gap: 2rem 3rem; align-items: start }
@media (min-width: 56rem) { .with-aside { grid-template-columns: minmax(0, 1fr) 19rem } }

.subject-links { display: grid; gap: .6rem; padding: 0; list-style: none }
.subject-links li { display: flex; gap: .75rem; align-items: center; margin: 0 }
.subject-links a { font: 1.15rem var(--font-story); color: inherit; text-decoration: none; overflow-wrap: anywhere }
.subject-links a:hover { text-decoration: underline }

/* Notes */

.notes { display: grid; gap: .75rem; padding: 0; list-style: none }
.notes > li {
  display: grid;
  grid-template-columns: 3.25rem minmax(0, 1fr) auto;
  gap: 1rem;
  align-items: start;
  margin: 0;
  padding: 1rem;
  border: 1px solid var(--border);
  border-radius: var(--radius);
  background: var(--card);
}
.chapter { display: grid; text-align: center; font: 700 1.6rem/1.1 var(--font-story); color: var(--primary-text); text-decoration: none }
.chapter small { font: .7rem var(--font-sans); color: var(--muted-foreground) }
.note { display: grid; gap: .35rem }
.note > * { margin-block: 0 }
.note h3 { font: 700 1.15rem var(--font-story); overflow-wrap: anywhere }
.note h3 a { color: inherit; text-decoration: none }
.note h3 a:hover { text-decoration: underline }
.note > .story { white-space: pre-line }
.other-name, .written-under { display: block; font: .9rem/1.4 var(--font-sans); color: var(--muted-foreground); overflow-wrap: anywhere }
.note-actions { display: flex; flex-wrap: wrap; gap: .25rem; align-items: center; justify-content: end }
.byline { display: flex; flex-wrap: wrap; gap: .35rem .6rem; align-items: center; font-size: .875rem; color: var(--muted-foreground) }
.account dd { overflow-wrap: anywhere }

.notes > .replaced { border-style: dashed; background: none }
.replaced .chapter, .replaced .story, .replaces .story { color: var(--muted-foreground) }
.replaces { border: 0; padding: 0; font-size: .875rem }
.replaces summary { padding: 0; font-weight: 400; color: var(--primary-text) }
.replaces > summary, .earlier-beliefs > summary { width: fit-content; gap: .6rem }
.earlier-beliefs { border: 0 }
.earlier-beliefs > summary { color: var(--muted-foreground); font: 700 1.15rem var(--font-story) }
.earlier-beliefs .notes { margin-top: .75rem }

.report { display: flex; flex-wrap: wrap; gap: .1rem .5rem; align-items: center; padding: .4rem .75rem; border-radius: var(--radius); font-size: .9rem; background: var(--warning-soft) }
.report svg { flex: none; color: var(--warning) }
.report span { flex: 1 1 10rem }

/* On a phone, a note's words get the whole width, under its chapter and its buttons. */
@media (max-width: 40rem) {
  .notes > li { grid-template-columns: 1fr auto; gap: 0; align-items: center; padding-top: .5rem }
  .chapter { display: block; text-align: start; font-size: 1.25rem }
  .chapter small { font-size: .85rem }
  .note { grid-area: 2 / 1 / 3 / 3 }
  .toolbar .search { max-width: none }
  .toolbar select { flex: 1 1 8rem; min-width: 0 }
  .cover > .row { padding: 1rem }
  .cover hgroup { flex-basis: 100% }
  .cover .end { margin: 0; flex-basis: 100% }
  .cover > .row > button { flex: 1 }
}

.left-behind { min-width: 0 }
.left-behind legend { overflow-wrap: anywhere }
.left-behind .list { max-height: 30dvh; overflow-y: auto }
.left-behind li label { flex: 1; font-weight: 400 }
.left-behind small { display: block }

.note-form { max-width: 42rem }
.note-form > div:not([class]) { display: grid; gap: .35rem }
.warnings { display: grid; gap: .35rem }
.warnings:empty { position: absolute }
.note-form > div > small { margin: 0 }
.note-form select { width: 12rem }
.note-form textarea { min-height: 7rem }

/* The circle */

.reader { padding-block: .35rem }
.reader, .place-in-book { display: inline-flex; gap: .75rem; align-items: center }
.place-in-book progress { width: clamp(5rem, 18vw, 14rem) }
.place-in-book span { min-width: 4.5rem }

/* Signing in */

.welcome { display: grid; gap: 2rem; max-width: 60rem; margin-inline: auto; padding: 2rem 1rem }
.welcome h1 { font-size: clamp(2rem, 5vw, 3.25rem); line-height: 1.1 }
.welcome > .stack:first-child p { font: 1.25rem/1.5 var(--font-story) }
@media (min-width: 50rem) { .welcome { grid-template-columns: 1fr 24rem; gap: 4rem; align-items: center; padding-top: 4rem } }
.sign-in { width: 100%; max-width: 24rem; margin-inline: auto }
.signed-out { visibility: hidden }
.sign-in-again { width: 26rem; border: 0; background: none; box-shadow: none }
.sign-in-again[open] { display: grid; gap: 1rem }
.sign-in-again > .row { order: -1 }
.sign-in-again::backdrop { background: var(--background) }
fieldset[name=code] { display: contents }
