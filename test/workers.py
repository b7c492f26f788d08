"""Prints 64 workers that have no main loop: workers.py SHAPE SEED pool|pasted."""
import random
import sys

shape, seed, form = sys.argv[1:]
rng = random.Random(int(seed))


def accesses(count):
    return "".join(
        ("store v[%d], 1\n" if rng.random() < 0.3 else "load r1, v[%d]\n") % rng.randrange(1000)
        for _ in range(count)
    )


def counters(count=600):
    return "".join(f"load r1, v[{n}]\nadd r1, r1, 1\nstore v[{n}], r1\n" for n in range(count))


def handlers(count=150, size=10):
    return "".join(f"jz r0, next{n}\n{accesses(size)}halt\nnext{n}:\n" for n in range(count))


def drawn():
    """The seed picks the kind of work. It may have private cells, and then says that it's done."""
    work = [
        counters(rng.randint(400, 600)),
        "".join(f"fetch_add r1, v[{n}], 1\n" for n in rng.sample(range(1000), 800)),
        handlers(rng.randint(100, 200), rng.randint(6, 14)),
        accesses(rng.randint(1000, 2000)),
    ][int(seed) % 4]
    own = "store own[self], 1\n" * rng.randrange(2)
    return own + work.replace("halt", "jump end") + "end: store done[self], 1\n"


code = {"counters": counters, "handlers": handlers, "drawn": drawn}[shape]()
print("memory v[1000], own[64], done[64]")
if form == "pool":
    print(f"thread worker * 64\n{code}")
else:
    for copy in range(64):
        print(f"thread worker{copy}\n{code.replace('self', str(copy))}")

if shape == "drawn" and rng.random() < 0.5:
    print(f"thread control\nwait: load r0, done[r1]\njz r0, wait\n{accesses(1)}")
