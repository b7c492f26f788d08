# Two threads take turns to update a routing table, with Peterson's lock.
memory wants[2], turn, routes

thread left
        store wants[0], 1
        store turn, 1
wait:   load r0, wants[1]
        jz r0, enter
        load r0, turn
        jnz r0, wait
enter:  load r1, routes
        add r1, r1, 1
        store routes, r1
        store wants[0], 0

thread right
        store wants[1], 1
        store turn, 0
wait:   load r0, wants[0]
        jz r0, enter
        load r0, turn
        jz r0, wait
enter:  load r1, routes
        add r1, r1, 1
        store routes, r1
        store wants[1], 0
