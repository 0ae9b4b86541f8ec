h3 { margin: 0 }

/* A long list scrolls by itself, so that the phone is never far below it. */
ul { max-height: 17rem; margin: 0.5rem 0 0; overflow: auto }
li { align-items: center; padding-block: 0.35rem }
li div { flex: 1; min-width: 0 }
li div, li small { white-space: normal }
select { flex: none; width: 8rem }
