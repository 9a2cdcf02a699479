.contents { display: grid; grid-template-columns: repeat(auto-fill, minmax(2.75rem, 1fr)); gap: .35rem }

.contents > * {
  display: grid;
  place-content: center;
  height: 2.75rem;
  border-radius: calc(var(--radius) * .7);
  font: 1.05rem/1 var(--font-story);
  text-align: center;
  text-decoration: none;
}

.contents a { border: 1px solid var(--border); background: var(--card); color: inherit }
.contents a:hover { border-color: var(--ring) }
.contents small { height: .5rem; font: .7rem/.7rem var(--font-sans); color: var(--primary-text) }
.contents a[aria-current] { border-color: var(--primary); background: var(--primary) }
.contents a[aria-current] > * { color: var(--primary-foreground) }
.contents > span { color: var(--muted-foreground); opacity: .5 }
