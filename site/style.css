@import "stet/look";

/* The green of Madinah's dome, on warm paper. Gold always stands for a parcel. */
@palette { color: #0b6b4f; gray: warm }

:root {
  --font-size: 16px;
  --font-heading: "Iowan Old Style", Palatino, Georgia, serif;
  --radius: 10px;
  --gold: light-dark(#d99a1e, #e6b24a);
  --gold-wash: light-dark(#fdf5e1, #33290f);
  --deep-green: #0a4535;
}

.own-name { max-width: 12rem; overflow: hidden; text-overflow: ellipsis; white-space: nowrap }
.columns { align-items: start }
.roomy { gap: 2rem }
.halves { --column-width: 22rem; gap: 2rem }
.halves .empty { max-width: none; margin: 0; border: 2px dashed var(--border); border-radius: var(--radius) }

/* Signing in */
.welcome { display: grid; align-items: center; gap: 1.5rem; padding-block-end: 2rem }
.pitch { display: grid; align-content: center; gap: 1rem; padding: 2rem 1.5rem; color: #f8f3e6; background: var(--deep-green) }
.pitch > svg { width: 3rem; height: 3rem; color: #e6b24a }
.pitch > * { margin: 0 }
.pitch h1 { font-size: clamp(2rem, 4.5vw, 3.5rem); line-height: 1.1 }
.pitch p { font-size: 1.2rem }
.pitch ol { display: grid; gap: 0.5rem; margin: 0 }
.pitch ::marker { color: #e6b24a; font-weight: 700 }
@media (min-width: 52rem) {
  .welcome { grid-template-columns: 1fr 1fr; min-height: 100dvh; padding: 0 }
  .pitch { align-self: stretch; padding: 4rem }
}

.sign-in { width: calc(100% - 2rem); max-width: 24rem; margin-inline: auto }
.signed-out { visibility: hidden }
.sign-in-again { width: 26rem; border: 0; background: none; box-shadow: none }
.sign-in-again[open] { display: grid; gap: 1rem }
.sign-in-again > .row { order: -1 }
.sign-in-again::backdrop { background: var(--background) }
fieldset[name=code] { display: contents }

/* Forms */
.editor { width: 100%; max-width: 44rem; margin-inline: auto }
.fields { display: grid; grid-template-columns: repeat(auto-fill, minmax(12rem, 1fr)); gap: 1rem }
.fields.pairs { grid-template-columns: repeat(auto-fill, minmax(15rem, 1fr)) }
.route { display: grid; gap: 0.15rem; place-content: start; padding: 0.75rem 1rem; border: 1px solid var(--border); border-radius: var(--radius); background: var(--muted); text-align: start }
.route:hover { border-color: var(--primary) }
.item-fields { display: grid; grid-template-columns: 5rem 1fr auto; gap: 0.5rem; align-items: start }
.item-fields input { width: 100% }
.count-field label { display: flex; gap: 0.75rem; align-items: center; overflow-wrap: anywhere }
.count-field input { flex: none; width: 5rem }
.parts { --column-width: 15rem; gap: 1rem }
.parts .parcel-label dl > div { text-align: start }

/* Parcels, which are drawn as luggage tags */
.tags { display: grid; grid-template-columns: repeat(auto-fill, minmax(min(24rem, 100%), 1fr)); gap: 0.75rem 2rem; margin: 0; padding: 0 }
.tag { position: relative; display: flex; border: 1px solid var(--border); border-radius: 1.5rem var(--radius) var(--radius) 1.5rem; background: var(--card); overflow: hidden; break-inside: avoid }
.tag:hover, .tag:focus-within { border-color: var(--gold) }
.tag-stub {
  display: grid; flex: none; place-content: center; width: 6.25rem; padding-inline-start: 1.1rem; text-align: center;
  border-inline-end: 2px dashed var(--gold);
  background: radial-gradient(circle at 0.85rem 50%, var(--background) 0.22rem, var(--gold) 0.26rem 0.34rem, transparent 0.38rem), var(--gold-wash);
}
.tag-stub strong { font-size: 1.3rem; letter-spacing: 0.04em }
.tag-body { display: grid; gap: 0.3rem; align-content: center; justify-items: start; min-width: 0; padding: 0.8rem 1rem; overflow-wrap: anywhere }
.tag-body > a { color: inherit; font-weight: 600; text-decoration: none }
.tag-body > a::after { content: ""; position: absolute; inset: 0 }
.tag button { position: relative; max-width: 100%; white-space: normal }
.tag .badge, td .badge, .candidates .badge { white-space: normal }
.pickup svg { display: inline; margin-inline-end: 0.4rem; vertical-align: -0.15em }
.pickup a { position: relative; white-space: nowrap }

.parcel-label { border-block-start: 4px solid var(--gold); overflow-wrap: anywhere }
.parcel-label dl { display: flex; justify-content: space-between; margin: 0; padding: 1rem 1.25rem; border-radius: var(--radius); background: var(--gold-wash) }
.parcel-label dl > :last-child { text-align: end }
.parcel-label dd { margin: 0; font-size: 2.25rem; font-weight: 700; line-height: 1.15 }

/* Companions */
.people > li { align-items: center; gap: 0.75rem }
li > .companion { flex: 1 1 10rem }
.companion { display: flex; gap: 0.75rem; align-items: start }
.companion > div { display: grid; gap: 0.15rem; justify-items: start; min-width: 0; overflow-wrap: anywhere }
.companion small.row { display: flex; gap: 0 0.75rem }
.room .date { white-space: nowrap }
.stops { gap: 0.35rem }

/* The plan's totals share their rows, so they stay level when just one label wraps. */
.plan .stats > div { display: grid; grid-row: span 3; grid-template-rows: subgrid; row-gap: 0 }
