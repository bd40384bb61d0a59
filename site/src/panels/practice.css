/* The rows are close, to leave room for the moments below them. */
.comparison :global(:is(th, td)) { height: auto; padding-block: 0.2rem }
.comparison :global(td:nth-child(2)) { font-weight: 700 }

@media (height < 32rem), (width < 64rem) and (orientation: landscape) {
  .comparison :global(:is(th, td)) { padding-inline: 0.2rem; font-size: 0.8rem }
}
