h3 { margin-block: 1.25rem 0 }
h3:first-child { margin-block-start: 0 }
h4 { margin-block: .75rem .25rem; overflow-wrap: anywhere }
