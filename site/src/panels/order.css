.total { text-align: end }

/* After "Season 2", a count of its lines would read as part of its name. */
.order :global(.table-count) { display: none }
.order :global(.table-group .table-icon) { opacity: 1; visibility: visible }
