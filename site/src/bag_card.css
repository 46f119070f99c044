.bag { border-block-start: 4px solid var(--primary) }
.legs { display: grid; gap: 1rem; margin: 0; padding: 0; list-style: none }
.legs li { display: grid; gap: 0.4rem; padding-block-start: 1rem; border-block-start: 2px dashed var(--border) }
.legs p { font-size: 0.875rem }
h3 { display: flex; align-items: center; gap: 0.5rem }

.gauge { display: flex; height: 0.9rem; overflow: hidden; border-radius: 1rem; background: var(--muted); outline: 1px solid var(--border) }
.own { background: var(--primary) }
.carried { background: var(--gold) }
.excess { flex: 1; background: var(--destructive) }
.legend { display: flex; flex-wrap: wrap; gap: 0 0.5rem; color: var(--muted-foreground) }
.legend i { display: inline-block; width: 0.6rem; height: 0.6rem; margin-inline-end: 0.35rem; border-radius: 50% }

.rooms { display: flex; flex-wrap: wrap; gap: 0.5rem; margin: 0 }
.rooms div { flex: 1 1 8rem; padding: 0.75rem 1rem; border-radius: var(--radius); background: var(--muted) }
.rooms dt { font-size: 0.875rem; color: var(--muted-foreground) }
.rooms dd { margin: 0; font-size: 1.5rem; font-weight: 650 }
