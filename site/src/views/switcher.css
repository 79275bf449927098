/* With its tab hidden, the panel needs no room above it. */
.alone { margin-top: 0; padding-top: 0 }
