/* Reports of thousands of lines could make the page slow to draw, and taller than a browser can scroll. */
blockquote { max-height: 100rem; overflow-y: auto }
.long { content-visibility: auto; contain-intrinsic-block-size: auto 20rem }
