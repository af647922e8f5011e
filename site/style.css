@import "stet/look";

@palette { color: #5a46d6 }

/* The frame */
.brand span { line-height: 1.1 }
.brand small { display: block; font-weight: 400; color: var(--muted-foreground) }
nav .badge.danger { background: var(--destructive-fill); color: var(--destructive-foreground) }
.me { flex-wrap: nowrap; justify-content: space-between }
.me a { display: flex; align-items: center; gap: .6rem; min-width: 0; color: inherit; text-decoration: none; line-height: 1.25 }
.me .wide-only { min-width: 0; white-space: normal }
.me small { display: block }

:root { --font-code: ui-monospace, "SF Mono", Menlo, Consolas, "DejaVu Sans Mono", monospace }

/* Names from the code */
.version, .path, .tag { font-family: var(--font-code); font-size: .92em }
.version, .tag { white-space: nowrap }
.tag { font-weight: 600; margin-inline-end: .25em }
.path, h1, .empty, .alert, .particulars, .me { overflow-wrap: anywhere }

/* A title with its particulars under it */
.titled { display: grid; gap: .15rem; min-width: 0; overflow-wrap: anywhere }
.titled > a { color: inherit; font-weight: 600; text-decoration: none }
.titled > a:hover { color: var(--primary-text) }
.titled small { color: var(--muted-foreground); font-weight: 400; white-space: normal }
td .titled { padding-block: .3rem }

.titled .row { --gap: .4rem }
.titled b { font-weight: 600 }
.tags { display: flex; flex-wrap: wrap; gap: 0 .4rem }
a.tag { text-decoration: none }
.issue { margin-inline-start: .4em; color: var(--muted-foreground) }
.issue svg { display: inline; width: .95em; height: .95em; vertical-align: -.1em }

.fixes { display: grid; gap: .1rem; margin: 0; padding: .2rem 0; list-style: none }
.fixes > li { margin: 0 }
.labeled-fixes { display: grid; grid-template-columns: auto minmax(0, 1fr); gap: .6rem; align-items: baseline; font-size: .92em }
.labeled-fixes .version, .causes .version { white-space: normal }

.bug-icon { display: inline-flex; flex: none }
.bug-icon.neutral { color: var(--muted-foreground) }

/* A main column, with a narrower one beside it where there's room */
.with-aside { display: grid; gap: 2rem 3rem; margin-block-start: 2rem; align-items: start; grid-template-columns: minmax(0, 1fr) }
.with-aside > .stack { --gap: 2rem }
.with-aside section { border: 0; padding: 0 }
.with-aside section > * { margin-block: 0 .5rem }
@media (min-width: 68rem) { .with-aside { grid-template-columns: minmax(0, 1fr) 20rem } }

/* The overview */
.tally { display: grid; grid-template-columns: repeat(auto-fit, minmax(9.5rem, 1fr)); gap: .75rem; padding: 0; list-style: none }
.tally li { margin: 0 }
.tally a { display: grid; gap: .15rem; padding: .8rem 1rem; border: 1px solid var(--border); border-radius: var(--radius); background: var(--card); text-decoration: none }
.tally a:hover { border-color: currentColor }
.tally a.neutral { color: var(--muted-foreground) }
.tally b { font-size: 1.9rem; line-height: 1.1; font-weight: 650 }
.tally span { display: flex; align-items: center; gap: .35rem; font-weight: 500 }
@media (max-width: 40rem) {
  .tally { gap: .4rem }
  .tally a { display: flex; align-items: center; gap: .5rem; padding: .4rem .6rem; font-size: .9em }
  .tally b { font-size: 1.2rem }
  .tally svg { display: none }
}
.with-aside .raised { padding: 1rem 1.25rem .5rem; border-radius: var(--radius); background: var(--destructive-soft) }
.first-steps { display: grid; grid-template-columns: repeat(auto-fit, minmax(14rem, 1fr)); gap: 1rem; padding: 0; list-style: none }
.first-steps li { display: grid; gap: .5rem; align-content: start; margin: 0 }
.first-steps svg { width: 1.75rem; height: 1.75rem; color: var(--primary-text) }
.first-steps p { color: var(--muted-foreground) }

/* One workaround */
.verdict { display: flex; flex-wrap: wrap; align-items: center; gap: .75rem 1rem; padding: 1rem 1.25rem; border-radius: var(--radius); background: var(--secondary) }
.verdict > svg { width: 1.6rem; height: 1.6rem }
.verdict > .titled { flex: 1 1 14rem }
.verdict p { color: var(--foreground) }
.verdict.danger { background: var(--destructive-soft); color: var(--destructive) }
.verdict.success { background: var(--success-soft); color: var(--success) }
.verdict.warning { background: var(--warning-soft); color: var(--warning) }
.verdict :is(button, .button), .raised button { background: var(--card); box-shadow: 0 0 0 1px var(--border) }
.notes { white-space: pre-wrap; overflow-wrap: anywhere }
.particulars { display: grid; grid-template-columns: auto minmax(0, 1fr); gap: .4rem 1rem; align-items: baseline }
.particulars + button { margin-block-start: .4rem }
.particulars dt { color: var(--muted-foreground); font-weight: 400 }
.particulars dt, .particulars dd { margin: 0 }

/* Forms */
.long-form { max-width: 44rem; --code-min-height: 6rem }
.short-form { max-width: 28rem }
.field { display: grid; gap: .375rem; grid-template-columns: minmax(0, 1fr) }
.field > small:not(.field-error) { color: var(--muted-foreground) }
.bare { display: contents }
.picker { display: flex; align-items: start; gap: .5rem }
.picker > :first-child { flex: 1; min-width: 0 }
.picker .field-error { flex-basis: 100% }
.fix-row { display: grid; grid-template-columns: minmax(0, 1fr) minmax(0, 1fr) auto; align-items: end; gap: .25rem .5rem }
.fix-row > label { margin: 0 }
.fix-row > :not(label, button) { order: 1; grid-column: 1 / -1; overflow-wrap: anywhere }
form[aria-busy] .their-fixes { display: none } /* Your own save changes the fixes too. */

/* Merging two bugs */
.merge { overflow-wrap: anywhere }
.merge [role=option] { height: auto; padding-block: .4rem; white-space: normal }
.merge .card { padding: .75rem 1rem }
.merge form > * { margin-block: 0 }

/* Lists */
.list > li { align-items: center; column-gap: .75rem }
.list > li > .badge { align-self: center }
.wraps { flex-wrap: wrap }
.wraps > .titled { flex: 1 1 14rem }
.reason { display: flex; justify-self: start; align-items: center; gap: .35rem }
.reason > span:last-child { min-width: 0 }
.reason svg { width: 1em; height: 1em }

/* A library's fixes, as a line with a stop at each version */
.ladder { padding: .5rem 0 0; list-style: none }
.ladder > li { position: relative; margin: 0 0 0 .4rem; padding: 0 0 1rem 1.5rem; border-inline-start: 2px dashed var(--border) }
.ladder > li:last-child { border-color: transparent }
.ladder > li::before { content: ""; position: absolute; top: 0; inset-inline-start: calc(-.45rem - 1px); width: .9rem; height: .9rem; border: 2px solid var(--input); border-radius: 50%; background: var(--background) }
.ladder > .reached { border-inline-start: 2px solid var(--success-mark) }
.ladder > .reached::before { border-color: var(--success-mark); background: var(--success-mark) }
.ladder > .here { padding-block-end: 1.5rem }
.ladder > .here::before { border-color: var(--primary); background: var(--primary); box-shadow: 0 0 0 4px var(--selected) }
.ladder > li > :first-child { position: relative; top: -.25rem }
.ladder h3 { margin: 0; font-size: 1rem; line-height: 1.4rem }
.ladder .list { margin: 0 }

/* The planner */
.planner { display: grid; gap: 2rem 2.5rem; align-items: start; grid-template-columns: minmax(0, 1fr) }
.choice { display: grid; grid-template-columns: minmax(0, 1fr) auto auto 7.5rem; gap: .4rem .6rem }
.choice > svg { color: var(--muted-foreground) }
.choice .mistake, .choice .suggestions { grid-column: 1 / -1; --gap: .4rem }
.choice .mistake { color: var(--destructive) }
.to-preview { position: sticky; top: .5rem; z-index: 1; margin-block-end: -1rem; box-shadow: 0 0 0 1px var(--border) }
.suggestions [aria-pressed=true] { background: var(--selected); box-shadow: inset 0 0 0 1.5px var(--ring) }
.outcome h2 { font-size: 1.35rem }
.outcome h3 + .list { margin-block-start: 0 }
.outcome h3 { font-size: .95rem }
.outcome .row { --gap: .4rem }
.outcome .badge { height: auto; max-width: 100%; white-space: normal; overflow-wrap: anywhere }
@media (min-width: 68rem) {
  .planner { grid-template-columns: minmax(0, 1fr) minmax(0, 1fr) }
  .outcome { position: sticky; top: 1rem; max-height: calc(100dvh - 2rem); overflow: auto }
}

/* The history */
.timeline { display: grid; margin: 0; padding: 0; list-style: none }
.timeline li { position: relative; display: grid; grid-template-columns: 1.75rem minmax(0, 1fr); gap: .75rem; margin: 0; padding-block-end: 1rem }
.timeline li:not(:last-child)::before { content: ""; position: absolute; inset: 1.75rem auto 0 .85rem; border-inline-start: 1px solid var(--border) }
.timeline .dot { display: grid; place-items: center; height: 1.75rem; border-radius: 50%; background: var(--secondary); color: var(--muted-foreground) }
.timeline .dot svg { width: .9rem; height: .9rem }
.timeline p { padding-block-start: .2rem; overflow-wrap: anywhere }
.with-aside .timeline p:not(.whole) { display: -webkit-box; overflow: hidden; -webkit-box-orient: vertical; -webkit-line-clamp: 4 }
.timeline p a { color: inherit; text-decoration: none }
.timeline p a:hover { text-decoration: underline }
.timeline .row { --gap: .4rem; margin-block-start: .1rem; font-size: .9em }
a.badge { text-decoration: none }

/* Signing in */
.sign-in { width: 100%; max-width: 26rem; margin-inline: auto; padding: 2rem }
.sign-in:not(dialog *) { width: calc(100% - 2rem); margin-block: 10dvh 2rem }
.sign-in h1 { font-size: 1.45rem }
.mark { display: grid; place-items: center; width: 2.75rem; height: 2.75rem; margin-block-end: 1rem; border-radius: var(--radius); background: var(--primary); color: var(--primary-foreground) }
.mark svg { width: 1.5rem; height: 1.5rem }
.signed-out { visibility: hidden }
.sign-in-again { width: 26rem; border: 0; background: none; box-shadow: none }
.sign-in-again[open] { display: grid; gap: 1rem }
.sign-in-again > .row { order: -1 }
.sign-in-again::backdrop { background: var(--background) }
