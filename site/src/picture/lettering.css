svg { display: block; max-width: 100% }
path { stroke-width: 2.7 }
