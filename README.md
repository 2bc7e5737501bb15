# doze
A system sleep coordinator, which freezes tasks and powers down devices when nothing needs the
machine, and backs out when a wake event races with going to sleep.
