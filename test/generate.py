"""Prints a large listing: generate.py SHAPE THREADS INSTRUCTIONS_EACH VARIABLES."""
import random
import sys

shape = sys.argv[1]
threads, size, variables = map(int, sys.argv[2:])
rng = random.Random(1)


def cell(thread):
    if shape != "pipeline":
        return f"v{rng.randrange(variables)}"

    # Each stage shares memory only with its two neighbors.
    each = variables // (threads + 1)
    return f"v{thread * each + rng.randrange(2 * each)}"


def plain(thread):
    choice = rng.random()
    if choice < 0.25:
        return f"load r1, {cell(thread)}"
    if choice < 0.35:
        return f"store {cell(thread)}, r1"
    if choice < 0.37:
        return f"store ring{thread}[r2], r1"
    if choice < 0.39:
        return f"load r1, ring{thread + 1}[r2]"
    return "add r2, r2, r1"


def block(thread, count, depth, out):
    """Adds about `count` instructions of nested branches, loops and waits."""
    end = len(out) + count
    while len(out) < end:
        label, choice = f"l{len(out)}", rng.random()
        if depth > 5 or choice < 0.85:
            out.append(plain(thread))
        elif choice < 0.95:
            out.append(f"jz r1, {label}")
            block(thread, rng.randint(1, 12), depth + 1, out)
            out.append(f"{label}: nop")
        elif choice < 0.98:
            out.append(f"{label}: nop")
            block(thread, rng.randint(1, 12), depth + 1, out)
            out.append(f"jnz r2, {label}")
        else:
            out += [f"{label}: load r1, {cell(thread)}", f"jz r1, {label}"]


def code(thread):
    if shape == "straight":
        return [plain(thread) for _ in range(size)]
    if shape == "tangle":
        return [
            f"l{at}: " + (f"jz r1, l{rng.randrange(size)}" if rng.random() < 0.1 else plain(thread))
            for at in range(size)
        ]

    out = ["top: nop"]
    block(thread, size, 0, out)
    return out + ["jump top"]


names = [f"v{n}" for n in range(variables)] + [f"ring{n}[256]" for n in range(threads + 1)]
print("memory " + ", ".join(names))
for thread in range(threads):
    print(f"thread t{thread}\n  " + "\n  ".join(code(thread)))
