.details { width: 44rem; max-width: calc(100vw - 1rem) }
.readings { --gap: 0.35rem; padding: 0 }
.readings li { margin: 0 }
.link { text-align: start; white-space: normal }
