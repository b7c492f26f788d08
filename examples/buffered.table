# A processor with store buffers, like x86. Only a load can pass an earlier store.
load   load   kept
load   store  kept
store  store  kept
store  load   full
