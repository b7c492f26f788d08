# A receiver passes packets to a forwarder through a ring of 256 slots.
memory ring[256], head, tail
memory received, forwarded      # Each counter belongs to one thread.

thread receiver
        move r0, 0              # the next slot to fill
next:   add r1, r0, 1
        and r1, r1, 0xff
full:   load r2, tail
        eq r2, r2, r1
        jnz r2, full            # Wait for room.
        store ring[r0], r7
        store head, r1
        load r3, received
        add r3, r3, 1
        store received, r3
        move r0, r1
        jump next

thread forwarder
        move r0, 0              # the next slot to read
poll:   load r1, head
        eq r1, r1, r0
        jnz r1, poll            # Wait for a packet.
        load r7, ring[r0]
        add r0, r0, 1
        and r0, r0, 0xff
        store tail, r0
        load r3, forwarded
        add r3, r3, 1
        store forwarded, r3
        jump poll
