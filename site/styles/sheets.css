/* The screens that are read from top to bottom, and the form for a style. */
.sheet { display: grid; grid-template-columns: minmax(0, 1fr); gap: 1.1rem; max-width: 74rem; margin: 0 auto; padding: 1.5rem 1rem 3rem }
.sheet > header { display: flex; flex-wrap: wrap; align-items: center; justify-content: space-between; gap: .5rem }
.sheet > header:not(:first-child) { margin-top: 1rem }
.sheet h2 { margin: 0; font-size: 1.5rem }
.order-facts { display: flex; flex-wrap: wrap; align-items: center; gap: 1rem 3rem }
.order-facts label { flex: 1 1 16rem }
.order-facts .stats { flex: 2 1 22rem; margin: 0 }

.styles { display: grid; grid-template-columns: repeat(auto-fill, minmax(min(21rem, 100%), 1fr)); gap: 1rem }
.style-sheet { display: grid; grid-template: auto auto 1fr auto / minmax(0, 1fr); gap: .75rem }
.style-sheet header { display: grid; grid-template-columns: auto minmax(0, 1fr); align-items: center; gap: .75rem; margin: 0 }
.style-sheet .ordered { display: grid; grid-template-columns: 4.5rem minmax(0, 1fr); gap: .75rem }
.style-sheet h3, .style-sheet p { margin: 0; overflow-wrap: anywhere }
.style-sheet h3 { font-size: 1.2rem }
.style-sheet .bag-picture { width: 4.25rem; height: 4.25rem }
.parts { margin: 0; padding: 0; list-style: none }
.parts li { display: grid; grid-template-columns: auto minmax(0, 1fr) auto; align-items: center; gap: .75rem; margin: 0; padding: .45rem 0; border-top: 1px solid var(--border) }
.parts small { display: block; color: var(--muted-foreground) }
.parts .pattern-icon, .preview .pattern-icon { width: 2.75rem; height: 2rem; color: light-dark(#e6d2ae, #7d6848) }

.style-editor { width: min(52rem, 100%); max-width: calc(100vw - 1rem) }
.style-editor form { max-width: none; gap: .75rem }
.style-editor footer { position: sticky; bottom: -1.5rem; margin-bottom: -1.5rem; padding-block: .75rem 1.25rem; background: var(--popover) }
.style-editor form > :not(footer) { margin: 0 }
.style-editor .naming { display: grid; grid-template-columns: 2fr 1fr; gap: .75rem }
.style-editor .add { margin-inline-end: auto }
.style-editor input:invalid { border-color: var(--bad); outline-color: var(--bad) }
.part-fields { display: grid; grid-template-columns: 5rem repeat(6, minmax(0, 1fr)) auto; align-items: end; gap: .4rem .6rem; padding: .75rem; border-radius: var(--radius); background: var(--paper) }
.part-fields label { gap: .1rem; font-size: .85rem }
.part-fields .double { grid-column: span 2 }
.part-fields .tick { gap: .4rem; align-self: center; padding-top: 1.2rem }
.part-fields .preview { grid-row: span 2; align-self: center }
.preview .pattern-icon { width: 4.5rem; height: 4.5rem }

@media (max-width: 40rem) {
  .part-fields { grid-template-columns: repeat(2, minmax(0, 1fr)) }
  .part-fields .preview { grid-row: 1 }
  .part-fields > button { grid-area: 1 / 2; align-self: start; justify-self: end }
}
