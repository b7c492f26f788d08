# fences

Inserts the memory fences that keep a processor's reorderings from breaking threads that cooperate.
