@import "stet/look";

/* The build works out the page's colors from this one, the red of a Brazilian lawyer's ring. */
@palette { color: #8a2432; gray: warm }

:root { --font-heading: "Iowan Old Style", Charter, Georgia, "Noto Serif", serif }

/* ## The frame */

.brand { font-family: var(--font-heading); font-size: 1.25rem }
.signed-in { flex-wrap: nowrap; justify-content: space-between }
.signed-in a { display: flex; align-items: center; gap: 0.625rem; min-width: 0; color: inherit; text-decoration: none; line-height: 1.25 }
.signed-in small { display: block; color: var(--muted-foreground); text-transform: capitalize }
.short-form { max-width: 30rem }
.cards:empty { display: none }
.cards { display: grid; gap: 1rem; grid-template-columns: repeat(auto-fill, minmax(min(18rem, 100%), 1fr)) }
.fields { display: grid; gap: 1rem; align-items: start; grid-template-columns: repeat(auto-fit, minmax(min(10rem, 100%), 1fr)) }
textarea { min-height: 6rem }
main { overflow-wrap: break-word }

/* ## Signing in */

.lobby { max-width: 60rem }
.lobby > .brand { display: flex; align-items: center; gap: 0.5rem; color: inherit; font-weight: 600; text-decoration: none }
.lobby > .brand svg { color: var(--primary-text) }
.lobby > form { max-width: 26rem }
.welcome { display: grid; gap: 2rem 4rem; align-items: center; min-height: 70dvh; grid-template-columns: repeat(auto-fit, minmax(min(20rem, 100%), 1fr)) }
.welcome h1 { font-size: clamp(2rem, 5vw, 3rem); line-height: 1.1 }
.welcome h1 + p { font-size: 1.125rem; color: var(--muted-foreground) }
.welcome ul { display: grid; gap: 0.875rem; padding: 0 }
.welcome li { display: flex; gap: 0.75rem }
.welcome li svg { flex: none; width: 1.25rem; height: 1.25rem; color: var(--primary-text) }
.sign-in { width: 100%; max-width: 24rem; margin-inline: auto }
.signed-out { visibility: hidden }
.sign-in-again { width: 26rem; border: 0; background: none; box-shadow: none }
.sign-in-again[open] { display: grid; gap: 1rem }
.sign-in-again > .row { order: -1 }
.sign-in-again::backdrop { background: var(--background) }
fieldset[name=code] { display: contents }

/* ## The directory */

.group ul { margin: 0.5rem 0 0; padding: 0; list-style: none }
.group li { display: flex; align-items: center; justify-content: space-between; gap: 0.5rem; min-height: 2.25rem; margin: 0; border-top: 1px solid var(--border) }
.moves ul { margin: 0.25rem 0 0 }
.directory-search { width: min(24rem, 100%) }
#company { width: 100% }
.company-option { display: flex; flex: 1; justify-content: space-between; gap: 1rem }
.company-option small { color: var(--muted-foreground) }

/* ## Hearings */

.halves { display: grid; gap: 1.5rem; align-items: start; grid-template-columns: repeat(auto-fit, minmax(min(24rem, 100%), 1fr)) }
.card h2 { display: flex; align-items: center; gap: 0.5rem; font-size: 1.125rem }
.card h2 svg { color: var(--primary-text) }
.card > header { display: flex; align-items: center; justify-content: space-between; gap: 0.5rem; margin: 0 }
.card.stack > p, .quotes .alert { margin: 0 }
form.full { max-width: none }
.field { display: grid; gap: 0.375rem }
#parties ~ small { flex-basis: 100%; padding-inline: 0.375rem }
.facts { display: grid; align-items: baseline; grid-template-columns: auto minmax(0, 1fr); gap: 0.5rem 1.5rem; margin: 0 }
.facts dt { color: var(--muted-foreground); font-weight: 400 }
.facts dd { margin: 0 }
.history { display: grid; gap: 0.5rem; margin: 0; padding: 0; list-style: none }
.history li { display: flex; align-items: baseline; justify-content: space-between; gap: 1rem; margin: 0 }
.history time { color: var(--muted-foreground); font-size: 0.875em; white-space: nowrap }
.prose { padding-top: 1rem; border-top: 1px solid var(--border); white-space: pre-wrap }

/* ## The board */

.toolbar { display: flex; flex-wrap: wrap; align-items: end; gap: 0.75rem 1.5rem }
.toolbar > [role=tablist] { flex: 100 1 18rem }
.toolbar > input { flex: 1 1 14rem; width: auto }
.day h2 { margin-block: 0.75rem 0.5rem; font-size: 1.0625rem }
.agenda { margin: 0; padding: 0; list-style: none }
.agenda > li { display: flex; flex-wrap: wrap; align-items: center; gap: 0.5rem 1.25rem; margin: 0; padding: 0.875rem 1.25rem }
.agenda > li + li { border-top: 1px solid var(--border) }
.agenda > li > div:first-of-type { flex: 1 1 11rem; min-width: 0 }
.agenda .row, .agenda .fee { margin-inline-start: auto }
.agenda small { display: block; color: var(--muted-foreground) }
.hours { color: var(--primary-text); font-weight: 600; font-variant-numeric: tabular-nums }

/* ## Quotes */

.quotes { margin: 0; padding: 0; list-style: none }
.quotes > li { display: grid; gap: 0.625rem; margin: 0; padding-block: 1rem; border-top: 1px solid var(--border) }
.quotes > li:last-child { padding-bottom: 0 }
.quotes q { font-style: italic }
.lawyer { display: flex; align-items: start; gap: 0.75rem }
.lawyer > div { flex: 1; min-width: 0 }
.lawyer small { display: block; color: var(--muted-foreground) }
.fee { font-size: 1.125rem; font-weight: 600; font-variant-numeric: tabular-nums; white-space: nowrap }
.quotes button { justify-self: end }

/* ## A lawyer's hearings */

.agenda > li:has(> a) { padding: 0 }
.agenda > li > a { display: flex; flex: 1; flex-wrap: wrap; align-items: center; gap: 0.5rem 1.25rem; padding: 0.875rem 1.25rem; color: inherit; text-decoration: none }
.agenda > li > a:hover { background: var(--muted) }
.agenda > li > a > div { flex: 1 1 11rem; min-width: 0 }
.agenda .when { min-width: 6rem }
.report dd { white-space: pre-wrap }

/* ## The firm's list */

.docket td small { display: block; color: var(--muted-foreground) }
.docket .row-link { color: inherit; font-weight: 600; text-decoration: none }

/* ## Files */

.files { margin: 0; padding: 0; list-style: none }
.files:empty { display: none }
.files > li { display: flex; flex-wrap: wrap; align-items: center; gap: 0 0.5rem; margin: 0; padding-block: 0.5rem; border-top: 1px solid var(--border) }
.files > li > div { flex: 1 1 13rem; min-width: 0; overflow-wrap: anywhere }
.files small { display: block; color: var(--muted-foreground) }
.send-files { display: flex; flex-wrap: wrap; align-items: center; gap: 0.5rem 1rem }
.send-files > small { flex: 1 1 12rem }
.send-files > label { flex-basis: 100%; overflow-wrap: anywhere }
.history span { overflow-wrap: anywhere }
.standing { display: grid; gap: 0.25rem; justify-items: start }
