@import "stet/look";

@palette { color: #2f6b3f; gray: warm }

:root {
  --font-heading: "Iowan Old Style", "Palatino Linotype", Charter, Georgia, serif;
  --radius: 6px;
}

.short-form { max-width: 28rem }
.porch { padding-top: 12vh }
.sign-in hgroup { text-align: center }
.sign-in hgroup svg { width: 3rem; height: 3rem; margin-inline: auto; color: var(--primary-text) }
.sign-in { width: 100%; max-width: 24rem; margin-inline: auto }
.signed-out { visibility: hidden }
.sign-in-again { width: 26rem; border: 0; background: none; box-shadow: none }
.sign-in-again[open] { display: grid; gap: 1rem }
.sign-in-again > .row { order: -1 }
.sign-in-again::backdrop { background: var(--background) }
fieldset[name=code] { display: contents }
