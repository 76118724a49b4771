
542553229 8408 15 2 4219
