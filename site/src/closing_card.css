.closing { padding: 0; overflow: hidden }
.closing > * { margin: 0; padding: 1.1rem 1.25rem }
.closing > header { display: grid; gap: .2rem; color: var(--cream); background: var(--cocoa) }
.closing > header > *, .history dd { margin: 0 }
.closing > header small { color: inherit; opacity: .8 }
.eyebrow, .time-left { color: var(--foil) }
.closing-date { font: 1.4rem / 1.25 var(--font-heading) }
.time-left { padding-top: .5rem; font-weight: 600 }

.calendar { display: grid; grid-template-columns: repeat(7, 1fr); gap: 3px; text-align: center }
.months { grid-column: 1 / -1; padding-bottom: .3rem; font-weight: 600 }
.calendar b { font-size: .75rem; font-weight: 500; color: var(--muted-foreground) }
.calendar span { position: relative; padding-block: .45rem; border-radius: 5px; font-variant-numeric: tabular-nums }
.weekend { color: var(--muted-foreground); background: var(--muted) }
.today { font-weight: 700; box-shadow: inset 0 0 0 1.5px var(--foreground) }
.counted, .legend > :last-child::before { background: color-mix(in srgb, var(--foil) 40%, transparent) }
.last { font-weight: 700; color: var(--primary-foreground); background: var(--primary) }
.answered::after { content: ""; position: absolute; top: 4px; inset-inline-end: 4px }

.legend { display: flex; gap: 1rem; color: var(--muted-foreground) }
.legend > span { display: flex; align-items: center; gap: .4rem }
.legend > span::before { content: ""; width: .8rem; height: .8rem; border-radius: 3px }
.answered::after, .legend > :first-child::before {
  width: 7px;
  height: 7px;
  border-radius: 50%;
  background: var(--warning-mark);
}

.history { display: grid; gap: .3rem; padding-top: .75rem; border-top: 1px solid var(--border) }
.history > div { display: flex; justify-content: space-between; align-items: baseline; gap: 1rem }
.history > :not(:last-child) dd { color: var(--muted-foreground); text-decoration: line-through }

/* A printer leaves out backgrounds, and the pale text would vanish with them. */
@media print {
  .closing { print-color-adjust: exact }
}
