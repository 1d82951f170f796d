/* A name has a box of its own, so that it can't reverse the number, cover it or push it away. */
bdi { display: inline-flex; max-width: min(16em, 100%); overflow: clip; overflow-wrap: anywhere }
.tags { white-space: nowrap }
