/* ride_frame.stet says what these are for. */
.untappable { pointer-events: none }
.tour-by-outcome > :global(header) { order: -2 }
.tour-by-outcome > .stage { order: -1 }
