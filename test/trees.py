"""Makes up trees, with chances and parts for them, and writes their outlines."""
import string

from model import reached

WORDS = ["valve", "hose", "<pump>", "R&D's", "Dichtungsüberwachungsvorrichtung", "水位", "fails"]


def run_of(char, size):
    """A run of # can't begin a word, and a run of colons can't end a name."""
    return f"x{char * size}x" if char in "#:" else char * size


def random_tree(rng):
    """Returns each gate's name with the number that it needs and its causes. The top is last."""
    def name(label):
        words = rng.choices(WORDS, k=rng.choice([0, 1, 2, 2, 3, 9]))
        if rng.random() < 0.1:  # A run of one character shows any error in its width.
            words.append(run_of(rng.choice(string.printable.strip()), rng.randint(1, 70)))
        return " ".join([label] + words)

    events = [name(f"f{n}") for n in range(rng.randint(2, 30))]
    unused, gates = list(events), {}
    for n in range(rng.randint(0, 25)):
        if gates and rng.random() < 0.15:  # A twin.
            needed, causes = rng.choice(list(gates.values()))
            causes = rng.sample(causes, len(causes))
        else:
            size = rng.choice([1, 2, 2, 2, 3, 3, 7, 8, 15])
            picks = [rng.choice(unused[-6:] if rng.random() < 0.8 else events) for _ in range(size)]
            causes = list(dict.fromkeys(picks))
            needed = min(rng.choice([1, 1, 2, 3]), len(causes))
        events.append(name(f"g{n}"))
        gates[events[-1]] = (needed, causes)
        unused = [event for event in unused if event not in causes] + [events[-1]]
    gates[name("top")] = (min(rng.choice([1, 2]), len(unused)), unused)
    return gates


def random_chance(rng):
    return rng.choice([rng.choice(["0", "1", "1e-18", "0.999999999999999999", "0.1235"]),
                       f"{rng.randint(1, 99)}e-2", f"{rng.randint(1, 9999)}e-{rng.randint(4, 8)}"])


def random_parts(written, rng):
    """Up to three branches that share no cause with the rest, and maybe one that's inside those."""
    *branches, top = written
    alone = [name for name in branches
             if reached(written, name) & reached(written, top, [name]) == {name}]
    parts = rng.sample(alone, min(len(alone), rng.randint(1, 3)))
    inside = [name for name in branches if name not in reached(written, top, parts)]
    return parts + rng.sample(inside, min(len(inside), 1))


def outline(gates, chances):
    endings = {name: f": chance {chance}" for name, chance in chances.items()}
    lines = []
    for name, (needed, causes) in reversed(gates.items()):
        rule = "any" if needed == 1 else "all" if needed == len(causes) else needed
        lines += [f"{name}: {rule} of"] + [f"  {cause}{endings.get(cause, '')}" for cause in causes]
    return "\n".join(lines)
