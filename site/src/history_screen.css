/* The figures line up, even where a label takes two lines. */
.stats > div { display: grid; align-content: space-between }

/* A badge may wrap, so that the table fits a tablet. */
.titled :global(.badge) { white-space: normal; overflow-wrap: normal }
.took { text-align: inherit }
