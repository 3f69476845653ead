@import "stet/look";

@palette { color: #2f6b3f; gray: warm }

:root {
  --font-heading: "Iowan Old Style", "Palatino Linotype", Charter, Georgia, serif;
  --radius: 6px;
}

.short-form { max-width: 28rem }
.porch { max-width: 36rem; margin-inline: auto; padding: 12vh 1rem 2rem }
.sign-in :is(button, a) { width: 100%; text-align: center }
.sign-in hgroup { text-align: center }
.sign-in hgroup svg { width: 3rem; height: 3rem; margin-inline: auto; color: var(--primary-text) }
.sign-in { width: 100%; max-width: 24rem; margin-inline: auto }
.signed-out { visibility: hidden }
.sign-in-again { width: 26rem; border: 0; background: none; box-shadow: none }
.sign-in-again[open] { display: grid; gap: 1rem }
.sign-in-again > .row { order: -1 }
.sign-in-again::backdrop { background: var(--background) }
fieldset[name=code] { display: contents }

/* Each cause has one color, wherever it's shown. */
.cause-corrections { --cause: light-dark(#6b66c4, #9d99e6) }
.cause-growth { --cause: light-dark(#2f7d4a, #55b378) }
.cause-new_trees { --cause: light-dark(#86ad3c, #aacd66) }
.cause-death { --cause: light-dark(#ad4a3c, #db7b6d) }
.cause-harvest { --cause: light-dark(#c98a2b, #e2ac57) }

.stats dd { font-size: clamp(1.375rem, 2.5vw, 1.875rem) }
.period { width: auto }
.under { display: block; color: var(--muted-foreground); font-weight: 400 }
.row-link { color: var(--primary-text); font-weight: 600 }
.back {
  display: flex;
  align-items: center;
  gap: 0.375rem;
  width: fit-content;
  text-decoration: none;
}
.remarks { white-space: pre-line; overflow-wrap: anywhere }
blockquote.remarks {
  margin-block-end: 1rem;
  padding: 0.25rem 1rem;
  border-inline-start: 3px solid var(--primary);
  color: var(--foreground);
  font: italic 1.125rem / 1.5 var(--font-heading);
}

.dot::before {
  content: "";
  display: inline-block;
  width: 0.625rem;
  height: 0.625rem;
  margin-inline-end: 0.5rem;
  border-radius: 50%;
  background: var(--cause);
}

/* A tag looks like the metal one that's nailed to the tree. */
.tag {
  padding: 0.125rem 0.5rem;
  border: 1px solid var(--border);
  border-radius: 1rem 4px 4px 1rem;
  background: var(--muted);
  font-weight: 600;
  font-variant-numeric: tabular-nums;
}

form > footer > .apart { margin-inline-end: auto }
.surveys {
  display: grid;
  grid-template-columns: repeat(auto-fill, minmax(min(21rem, 100%), 1fr));
  gap: 1rem;
}
.survey-card { color: inherit; text-decoration: none }
.survey-card strong { color: var(--primary-text) }
.survey-card:hover { border-color: var(--primary) }
.tally { display: grid; gap: 0.375rem }
.tally progress { width: 100% }

.desk { display: flex; flex-wrap: wrap; align-items: start; gap: 1rem }
.desk > * { flex: 1 1 24rem }
.desk > :empty { display: none }
.quick-entry > .row { align-items: start }
.quick-entry > .row > * { flex: 1 1 7rem }
.quick-entry > .row > .row { flex-basis: 100% }
.quick-entry .row :is(input, button) { min-height: 2.75rem; font-size: 1rem }
.hint { display: flex; flex-wrap: wrap; gap: 0 0.5rem }

.flags { --gap: 0.375rem; width: 100% }
.flags p { width: 100%; max-width: none }
.flags .tag { background: var(--card) }
.pair {
  display: grid;
  grid-auto-flow: column;
  grid-auto-columns: 1fr;
  align-items: start;
  gap: 1rem;
}
.correction { padding-inline-start: 0.75rem; border-inline-start: 3px solid var(--cause) }
.retaggings { columns: 16rem; padding: 0; list-style: none }
.rows-to-import { min-height: 8rem; max-height: 40vh; font-family: ui-monospace, monospace }
.dropped { margin-block-start: 0.5rem; overflow-wrap: anywhere }
.causes { --gap: 1rem }
.life { max-width: 44rem }
.life .stack { gap: 0.375rem }
