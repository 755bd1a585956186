.supplies { gap: 6px; padding-block: 10px }
header small { font-size: 0.8rem }
.supplies :global(table) { font-size: 0.84rem }
.supplies :global(:is(th, td)) { height: auto; padding: 2px 3px; font-size: inherit; white-space: normal }
.supplies :global(:is(th, td):first-child) { padding-inline: 0; text-align: start }
.supplies :global(:is(th, td):last-child) { padding-inline-end: 0 }

.season { display: inline-block; padding: 1px 8px; border-radius: 6px }
.chosen { background: var(--primary); color: var(--primary-foreground) }
.danger { display: block; line-height: 1.1; white-space: normal }
progress { display: block; width: 100%; min-width: 0; height: 3px }
progress.over::-webkit-progress-value { background: var(--alarm) }
progress.over::-moz-progress-bar { background: var(--alarm) }
input {
  width: calc(7ch + 10px);
  min-width: 0;
  height: 26px;
  min-height: 0;
  padding: 0 4px;
  font-size: inherit;
  text-align: end;
}
input.long { width: calc(9ch + 10px) }

/* A phone zooms in on a field whose text is any smaller. */
@media (pointer: coarse) {
  input { height: 32px; font-size: 16px }
}
