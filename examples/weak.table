# A processor that may reorder anything. Each row has an earlier access, a later one, and the
# weakest fence that keeps them in order.
load   load   light
load   store  light
store  store  light
store  load   full
