# Eight workers count flows under one lock, and each keeps its own count of packets.
memory lock, flows, sent[8]

thread worker * 8
take:   cas r0, lock, 0, 1
        jnz r0, take            # Wait for the lock.
        load r1, flows
        add r1, r1, 1
        store flows, r1
        store lock, 0
        load r2, sent[self]
        add r2, r2, 1
        store sent[self], r2
        jump take
