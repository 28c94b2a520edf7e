.hours { max-height: calc(100dvh - 15rem); margin-top: 8px; border: 1px solid var(--rule) }
.hours :global(:is(td, th)) { height: 26px; padding: 2px 8px }

/* A taller row would shrink under the pointer as its edit ends, and a click would pick two cells. */
.hours :global(input) { display: block; height: 21px; min-height: 0; padding-block: 0 }

/* The sheet's own line takes the place of the grid's. It keeps its room, so that Done stays put. */
.hours ~ :global(.grid-news) { display: none }
.news { min-height: 2lh; margin: 0 }

/* The hint and a refusal take more lines here, and Done has to stay in sight. */
@media (width < 480px) {
  .hours { max-height: calc(100dvh - 20rem) }
}
