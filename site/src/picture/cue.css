/* The slate is rubbed clean under the mark, so that it shows over whatever is there. */
.rubbed { stroke: var(--slate); stroke-width: 15 }
.drawn { stroke: var(--blue); stroke-width: 8 }
