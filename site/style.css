@import "stet/look";

@palette { color: #5a46d6 }

/* The frame */
.brand span { line-height: 1.1 }
.brand small { display: block; font-weight: 400; color: var(--muted-foreground) }
.me { flex-wrap: nowrap; justify-content: space-between }
.me a { display: flex; align-items: center; gap: .6rem; min-width: 0; color: inherit; text-decoration: none; line-height: 1.25 }
.me small { display: block }

:root { --font-code: ui-monospace, "SF Mono", Menlo, Consolas, "DejaVu Sans Mono", monospace }

/* Names from the code */
.version, .path, .tag { font-family: var(--font-code); font-size: .92em }
.version, .tag { white-space: nowrap }
.tag { font-weight: 600; margin-inline-end: .25em }
.path { overflow-wrap: anywhere }

/* A title with its particulars under it */
.titled { display: grid; gap: .15rem; min-width: 0; overflow-wrap: anywhere }
.titled > a { color: inherit; font-weight: 600; text-decoration: none }
.titled > a:hover { color: var(--primary-text) }
.titled small { color: var(--muted-foreground); font-weight: 400 }
td .titled { padding-block: .3rem }

.titled b { font-weight: 600 }
.tags { display: flex; flex-wrap: wrap; gap: 0 .4rem }
a.tag { text-decoration: none }
.issue { margin-inline-start: .4em; color: var(--muted-foreground) }
.issue svg { display: inline; width: .95em; height: .95em; vertical-align: -.1em }

.bug-icon { display: inline-flex; flex: none }
.bug-icon.neutral { color: var(--muted-foreground) }

/* Signing in */
.sign-in { width: 100%; max-width: 24rem; margin-inline: auto }
.signed-out { visibility: hidden }
.sign-in-again { width: 26rem; border: 0; background: none; box-shadow: none }
.sign-in-again[open] { display: grid; gap: 1rem }
.sign-in-again > .row { order: -1 }
.sign-in-again::backdrop { background: var(--background) }
