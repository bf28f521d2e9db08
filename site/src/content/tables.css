/* Two of a table's rows fit in one of the grid's, which `entries_that_fit` relies on. */
.report { margin-top: -0.3em }
.report :global(div) { overflow: visible; border: 0; outline: 0; background: none; box-shadow: none; font-size: inherit }
.report :global(table) { width: 100%; min-width: 0; table-layout: fixed; font-size: 0.85em }
.report :global(tr) { height: auto; background: none }

.report :global(:is(th, td)) {
  position: static;
  height: 2.3em;
  padding: 0;
  overflow: hidden;
  background: none;
  font-size: 1em;
  line-height: 1.25;
  vertical-align: middle;
  white-space: nowrap;
  text-overflow: ellipsis;
}

.report :global(thead th) { height: 1.9em }
.report :global(thead th:nth-child(2)) { width: 4.2em }
.report :global(thead th:nth-child(3)) { width: 3em }

.pill { padding: 0.12em 0.55em; border-radius: 1em; font-size: 0.92em; font-weight: 600 }
[data-tone="good"] { background: var(--success-soft); color: var(--success) }
[data-tone="fair"] { background: var(--warning-soft); color: var(--warning) }
[data-tone="bad"] { background: var(--destructive-soft); color: var(--destructive) }

p { margin: 0.15em 0 0; color: var(--muted-foreground); font-size: 0.78em }

@container tile (width < 11em) {
  .report :global(:is(th, td):nth-child(2)) { display: none }
}
