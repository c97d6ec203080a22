.marked { display: inline-flex; flex-wrap: wrap; align-items: center; gap: 0.15rem 0.4rem }
.orders { display: inline-flex; justify-content: end; gap: 0.4rem }

/* Between a phone's cards and a window that fits the whole table, each row takes two lines. The
   first has the title, the customer if there's a column for that, and the buttons. The second has
   the seven figures. */
@media (48rem < width < 80rem) {
  .campaigns :global(tr) {
    display: grid;
    grid-template-columns: 1fr 1.1fr 1fr 1fr 1.2fr 0.8fr 1.9fr;
    align-items: center;
    padding-block: 0.3rem;
    border-bottom: 1px solid var(--border);
  }

  .campaigns :global(tr > *) {
    width: auto;
    min-width: 0;
    max-width: none;
    height: auto;
    padding: 0.15rem 0.5rem;
    border: 0;
    background: none;
    box-shadow: none;
  }

  .campaigns :global(tr > :first-child) { grid-area: 1 / 1 / auto / 4; font-weight: 600 }
  .campaigns :global(tr > :nth-child(2):nth-last-child(9)) { grid-area: 1 / 4 / auto / 6 }
  .campaigns :global(tr > :nth-last-child(8)) { grid-column: 1 }
  .campaigns :global(tr > :last-child) { grid-area: 1 / 6 / auto / -1; text-align: end }
}
