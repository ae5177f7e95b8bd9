@import "stet/look";

@palette { color: #3552c7; gray: cool }

:root { --radius: 0.5rem }

/* Signing in */
.sign-in { width: 100%; max-width: 24rem; margin-inline: auto }
.signed-out { visibility: hidden }
.sign-in-again { width: 26rem; border: 0; background: none; box-shadow: none }
.sign-in-again[open] { display: grid; gap: 1rem }
.sign-in-again > .row { order: -1 }
.sign-in-again::backdrop { background: var(--background) }
fieldset[name=code] { display: contents }

/* Layouts that several screens use */
h1, h2, h3, dt, label, .reason, .removed-line, .removed-notice { overflow-wrap: anywhere }
.tiles { display: grid; gap: 1rem; grid-template-columns: repeat(auto-fill, minmax(min(20rem, 100%), 1fr)) }
.tiles > .card { --gap: 0.6rem; align-content: start }
.heading { flex-wrap: nowrap }
.two-lines { display: grid; gap: 0.1rem; padding-block: 0.3rem; overflow-wrap: anywhere }
.prose { display: grid; gap: 0.75rem; grid-template-columns: minmax(0, 1fr); --code-max-height: 24rem }
.prose > p { white-space: pre-wrap; overflow-wrap: anywhere }
.folded { --gap: 0.25rem 0.75rem }
.excerpt { overflow: hidden; white-space: nowrap; text-overflow: ellipsis }
.unfolded { max-height: var(--code-max-height); overflow: auto; padding: 0.6rem 0.8rem; border: 1px solid var(--border); border-radius: var(--radius); white-space: pre-wrap; overflow-wrap: anywhere }
.reading { width: 100%; max-width: 46rem; margin-inline: auto; --gap: 1.5rem }
.with-aside { display: grid; gap: 1.5rem 2rem; grid-template-columns: minmax(0, 1fr); align-items: start }
@media (min-width: 60rem) { .with-aside { grid-template-columns: minmax(0, 1fr) 19rem } }
.with-icon { display: flex; gap: 0.4rem; align-items: center }
.eyebrow { color: var(--muted-foreground); font-size: 0.75rem; font-weight: 600; letter-spacing: 0.04em; text-transform: uppercase }
form.roomy { max-width: none }
textarea.tall { min-height: 8rem }

/* Asking for help */
.topic-choices { display: grid; gap: 0.5rem; grid-template-columns: repeat(auto-fill, minmax(min(17rem, 100%), 1fr)) }
.choice { display: flex; gap: 0.6rem; align-items: start; width: auto; padding: 0.7rem 0.8rem; border: 1px solid var(--border); border-radius: var(--radius); cursor: pointer }
.choice:has(:checked) { border-color: var(--ring); background: var(--selected) }
.choice > span { display: grid; gap: 0.1rem; min-width: 0 }

/* A thread */
.post { --gap: 0.75rem; grid-template-columns: minmax(0, 1fr) }
.byline { --gap: 0.5rem }
.byline time { font-size: 0.85em }
.picker { --gap: 0.4rem }
.details { display: grid; gap: 0.5rem; grid-template-columns: minmax(0, 1fr); margin: 0 }
.details > div { display: grid; gap: 0.2rem; grid-template-columns: minmax(0, 1fr); padding: 0.6rem 0.8rem; border-radius: var(--radius); background: var(--muted) }
.details > .unanswered { background: var(--warning-soft) }
.details dt { color: var(--foreground); font-weight: 600 }
.details dd { margin: 0 }
.highlighted { border-color: var(--ring); background: var(--selected) }
.answer-field textarea { min-height: 2.4rem }
.solution { border-color: var(--success-mark); background: var(--success-soft) }
.text { display: grid; gap: 0.25rem 0.75rem; grid-template-columns: minmax(0, 1fr) auto; align-items: start }
.text > button { color: var(--muted-foreground) }
@media (max-width: 44rem) { .text { grid-template-columns: minmax(0, 1fr) } .text > button { justify-self: end } }
.removed-line { font-style: italic }
.removed-words { padding: 0.6rem 0.8rem; border: 1px dashed var(--input); border-radius: var(--radius) }
.corrected { justify-self: start }
.corrected time { font-weight: 400 }
.answer-actions { --gap: 0.25rem 0.5rem; margin-top: 0.25rem }
.answer-actions:empty { display: none }
.answer-actions > button { color: var(--muted-foreground) }
.correction { margin-top: 0.5rem }
.versions { width: 100%; margin: 0; padding: 0.4rem 0.8rem; padding-inline-start: 2rem; border: 1px dashed var(--input); border-radius: var(--radius) }
.event { padding-inline: 1.25rem }
@media (min-width: 60rem) { .panel { position: sticky; top: 5rem } }
.facts { display: grid; gap: 0.6rem; grid-template-columns: 1fr; margin: 0 }
.facts > div { display: flex; gap: 1rem; justify-content: space-between }
.facts dd { margin: 0; font-weight: 600; text-align: end }
.helpful-choices { display: grid; gap: 0.5rem; grid-template-columns: minmax(0, 1fr) }
.helpful-choices .choice small { overflow: hidden; white-space: nowrap; text-overflow: ellipsis }
.helpful-choices .badge { flex: none }
.suggestions { --gap: 0.4rem }
.suggestions button { max-width: 100%; white-space: normal; text-align: start }

/* A text that isn't drawn yet. Until just after it is, the window holds on to what's below it. */
.undrawn { white-space: pre-wrap; overflow-wrap: anywhere }
.post { transition: overflow-anchor 0.1s step-end allow-discrete }
.post:has(.undrawn) { overflow-anchor: none; transition: none }
@media print { .undrawn > div { display: block; content-visibility: visible } }

/* What a topic has learned */
.topic .eyebrow { margin-top: 0.5rem }
.learned { display: grid; gap: 0.4rem; margin: 0; padding: 0; list-style: none }
.learned li { display: flex; gap: 0.5rem; align-items: center; margin: 0; padding: 0.45rem 0.7rem; border-radius: var(--radius); background: var(--selected) }
.legend { display: flex; flex-wrap: wrap; gap: 0.3rem 1.2rem; padding: 0; list-style: none; color: var(--muted-foreground); font-size: 0.85em }
.legend li { display: flex; gap: 0.4rem; align-items: center; margin: 0 }
.swatch { position: relative; flex: none; width: 0.85rem; height: 0.85rem; border-radius: 3px; print-color-adjust: exact }
.strip { display: flex; gap: 3px }
.strip .swatch { width: clamp(1rem, 4vw, 1.5rem); height: 1.5rem }
.use-unused { background: var(--accent) }
.use-answered { box-shadow: inset 0 0 0 2px var(--success-mark) }
.use-helped { background: var(--success-mark) }
.use-asked { background: var(--chart-1) }

/* Charts */
.bars { display: grid; gap: 0.9rem; padding: 0; list-style: none }
.bars li { display: grid; gap: 0.3rem 1rem; grid-template-columns: 12rem minmax(0, 1fr) 7.5rem; align-items: center; margin: 0; overflow-wrap: anywhere }
.bars .number { text-align: end }
.bar { display: flex; gap: 2px; align-items: center; height: 2.25rem; overflow: hidden; border-radius: 6px; print-color-adjust: exact }
.bar span { display: grid; place-items: center; min-width: fit-content; height: 100%; font-size: 0.85em; font-weight: 600 }
@media (max-width: 44rem) {
  .bars li { grid-template-columns: minmax(0, 1fr) auto }
  .bar { grid-area: 2 / 1 / auto / -1 }
}
.band-0 { background: #bfe8d2; color: #12351f }
.band-1 { background: #fbe3a4; color: #43300a }
.band-2 { background: #f3a765; color: #3d1c04 }
.band-3 { background: #b93c2b; color: white }
.trend { display: flex; gap: clamp(2px, 0.6vw, 8px); height: 12rem; padding-top: 1.5rem; border-bottom: 1px solid var(--input) }
.trend a { display: flex; flex: 1; flex-direction: column; justify-content: end; min-width: 0; max-width: 5rem; color: var(--muted-foreground); font-size: 0.8em; text-align: center; text-decoration: none }
.trend a:hover { opacity: 0.8 }
.column { flex: none; min-height: 4px; border-radius: 3px 3px 0 0; background: var(--chart-1); print-color-adjust: exact }
.with-answers .column { background: var(--success-mark) }
