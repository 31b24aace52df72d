.toolbar { --gap: 6px }
.rival { display: grid; max-width: 17rem; padding-block: 4px; text-align: start; white-space: normal }
