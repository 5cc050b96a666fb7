/* Only the width is set, so that the drawing fills the element and a pointer can be located on it.
   No grid is less than 1.12 times as wide as it's high. */
.map { position: relative; width: min(100cqw, 112cqh); overflow: visible; user-select: none }
