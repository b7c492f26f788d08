memory route, ready

thread control
      store route, 42
      store ready, 1

thread forwarder
wait: load r0, ready
      jz r0, wait
      load r1, route
