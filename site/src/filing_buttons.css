/* A row's link covers the row, so the box has to lie above it. */
input[type=checkbox] { position: relative; z-index: 1; margin-inline-end: .6rem; vertical-align: middle }
.ticked { max-height: 40vh; overflow-y: auto }
