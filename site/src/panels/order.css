.total { text-align: end }

/* A count of its lines would read as part of a heading. */
.order :global(.table-count) { display: none }
.order :global(.table-group .table-icon) { opacity: 1; visibility: visible }
