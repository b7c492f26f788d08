"""Prints 64 workers that have no main loop: workers.py SHAPE SEED pool|pasted."""
import random
import sys

shape, seed, form = sys.argv[1:]
rng = random.Random(int(seed))


def accesses(count):
    return "".join(
        ("store v[%d], 1\n" if rng.random() < 0.3 else "load r1, v[%d]\n") % rng.randrange(1000)
        for _ in range(count)
    )


def counters(count=600):
    return "".join(f"load r1, v[{n}]\nadd r1, r1, 1\nstore v[{n}], r1\n" for n in range(count))


def handlers(count=150, size=10):
    return "".join(f"jz r0, next{n}\n{accesses(size)}halt\nnext{n}:\n" for n in range(count))


code = {"counters": counters, "handlers": handlers}[shape]()
print("memory v[1000]")
if form == "pool":
    print(f"thread worker * 64\n{code}")
else:
    for copy in range(64):
        print(f"thread worker{copy}\n{code}")
