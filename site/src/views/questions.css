/* However long the list is, the answers stay in view. */
ul { max-height: 45dvh; overflow-y: auto; overflow-wrap: anywhere; }

/* A long formula scrolls the list, since a row that scrolls by itself loses its bullet. */
li { overflow: visible; }
