#!/usr/bin/env python3
"""Compares the built program with a plain search, on drawn groups and on several counts of cores.

`stet test` runs parallel loops on one core, so only a script can check work that's really shared.
To try other groups, give this a first seed and a count.
"""
import math
import os
import random
import re
import subprocess
import sys
from collections import Counter

ORBIT_LENGTHS = [[8], [9], [8, 3], [7, 4], [6, 5], [5, 5, 3], [4, 4, 4, 3], [12], [20, 20], [70]]
CLASS_ORBIT_LENGTHS = [[8], [7, 4], [6, 5], [5, 5, 3], [4, 4, 4, 3], [3, 3, 3, 3, 3, 3]]


def product(first, second):
    return first.translate(second.ljust(256))


def draw_moves(rng, lengths):
    points = rng.sample(range(sum(lengths)), sum(lengths))
    moves = []
    for _ in range(rng.choice([2, 3, 5, 9, 17, 33])):
        images, start = list(range(len(points))), 0
        is_sparse = rng.random() < 0.3
        for length in lengths:
            orbit = rng.sample(points[start:start + length], 3 if is_sparse else length)
            for point, image in zip(orbit, rng.sample(orbit, len(orbit))):
                images[point] = image
            start += length
        moves.append(bytes(images))
    # The program leaves out a point that nothing moves, which would change an element's price.
    all_move = all(any(move[point] != point for move in moves) for point in points)
    return moves if all_move else draw_moves(rng, lengths)


def plain_search(moves, capacity):
    """Returns each element's depth, the key's points, and whether the whole group fit."""
    identity = bytes(range(len(moves[0])))
    queue, depths, key_points, by_key = [identity], {identity: 0}, b"", {b"": identity}
    for parent in queue:
        for move in moves:
            element = product(parent, move)
            if element in depths:
                continue
            if len(queue) == capacity:
                return depths, key_points, False
            if other := by_key.get(product(key_points, element)):
                key_points += bytes([len(os.path.commonprefix([element, other]))])
                by_key = {product(key_points, known): known for known in queue}
            by_key[product(key_points, element)] = element
            depths[element] = depths[parent] + 1
            queue.append(element)
    return depths, key_points, True


def order(element):
    unseen, lengths = set(element), []
    while unseen:
        point, length = unseen.pop(), 1
        while (point := element[point]) in unseen:
            unseen.remove(point)
            length += 1
        lengths.append(length)
    return math.lcm(*lengths)


def inverse(element):
    return bytes(sorted(range(len(element)), key=element.__getitem__))


def plain_classes(moves, elements):
    """Returns each class's members, starting with its nearest."""
    classes, classed, inverses = [], set(), {move: inverse(move) for move in moves}
    for nearest in elements:
        if nearest in classed:
            continue
        members = [nearest]
        classed.add(nearest)
        for member in members:
            new = {product(product(inverses[move], member), move) for move in moves} - classed
            classed |= new
            members += new
        classes.append(members)
    return sorted(classes, key=lambda members: (order(members[0]), len(members)))


def follow(moves, recipe):
    """Returns what a recipe such as "m0 m2^3" makes, and how many moves it has."""
    element, length = bytes(range(len(moves[0]))), 0
    for word in recipe.replace("do nothing", "").split():
        name, _, power = word.partition("^")
        for _ in range(int(power or 1)):
            element, length = product(element, moves[int(name[1:])]), length + 1
    return element, length


def run(moves, capacity, targets, cores, *options):
    def text(element):
        return str([image + 1 for image in element])

    degree = len(moves[0])
    price = 8 + 8 * (1 if degree <= 16 else math.ceil(degree / 8))
    command = [os.environ["PROGRAM"], "--memory", str(capacity * price), *options]
    command += [f"m{at}={text(move)}" for at, move in enumerate(moves)]
    command += [f"--target={text(target)}" for target in targets]
    return subprocess.check_output(command, text=True, env={**os.environ, "STET_CORES": str(cores)})


def count_in(report):
    return int(re.search(r"^Size\D*([\d,]+)", report, re.MULTILINE)[1].replace(",", ""))


def check(seed):
    rng = random.Random(seed)
    moves = draw_moves(rng, ORBIT_LENGTHS[seed % len(ORBIT_LENGTHS)])
    capacity = rng.randrange(35_000, 130_000)  # The slots have two shards from 32,768 on.
    first_report = run(moves, capacity, [], 1)
    count = count_in(first_report)
    depths, key_points, is_complete = plain_search(moves, max(count, capacity))
    elements = list(depths)
    assert count_in(run(moves, capacity, [], 3, "--list")) == min(len(elements), capacity)

    # Past the full price, memory may run out when all are found, but before the search can tell.
    if count > capacity and "(lower bound)" in first_report:
        is_complete = False
    targets = rng.choices(elements, k=5) + [elements[-1]]
    targets += [product(elements[-1], move) for move in moves]
    targets += [bytes(rng.sample(elements[0], len(elements[0]))) for _ in range(3)]

    report = run(moves, capacity, targets, 1)
    for cores in (2, 3, 8):
        assert run(moves, capacity, targets, cores) == report, f"{cores} cores give another report"

    _, summary, census, recipes = (part.splitlines() for part in report.split("\n\n"))
    size = f"{len(elements):,}"
    bound = f"Size (lower bound): at least {size}, since the memory limit was reached"
    assert summary == [
        f"Size: {size}" if is_complete else bound,
        f"Farthest element: {'' if is_complete else 'at least '}{depths[elements[-1]]} moves",
        "Key points: " + " ".join(str(point + 1) for point in key_points),
    ], report
    counts = [tuple(map(int, line.replace(",", "").split())) for line in census[2:]]
    assert counts == sorted(Counter(map(order, elements)).items()), report
    assert len(recipes) == len(targets) + 1, report
    for target, line in zip(targets, recipes[1:]):
        answer = line.partition(": ")[2]
        if target in depths:
            assert follow(moves, answer.partition(" (")[0]) == (target, depths[target]), line
        else:
            assert answer.startswith("unreachable" if is_complete else "unknown"), line


def check_classes(seed):
    rng = random.Random(seed)
    moves = draw_moves(rng, CLASS_ORBIT_LENGTHS[seed % len(CLASS_ORBIT_LENGTHS)])
    depths, _, _ = plain_search(moves, None)
    classes = plain_classes(moves, depths)
    targets = rng.choices(list(depths), k=3)
    report = run(moves, 10**7, targets, 1, "--classes")
    for cores in (2, 3, 8):
        assert run(moves, 10**7, targets, cores, "--classes") == report, f"{cores} cores differ"

    _, _, _, section, _, conjugations = (part.splitlines() for part in report.split("\n\n"))
    assert section[0] == f"Conjugacy classes: {len(classes):,}", report
    assert len(section) == 4 + min(len(classes), 201), report
    for members, line in zip(classes[:200], section[4:]):
        nearest, (figures, recipe) = members[0], line.split(": ")
        assert figures.split()[:2] == [str(order(nearest)), f"{len(members):,}"], line
        assert follow(moves, recipe.partition(" (")[0]) == (nearest, depths[nearest]), line
    assert len(conjugations) == len(targets) + 1, report
    for target, line in zip(targets, conjugations[1:]):
        members = next(members for members in classes if target in members)
        by = next(by for by in depths if product(members[0], by) == product(by, target))
        assert f": in a class of {len(members):,}, as " in line, line
        assert follow(moves, line.partition(" by ")[2].partition(" (")[0]) == (by, depths[by]), line


first_seed, count = map(int, sys.argv[1:] or (0, 20))
for seed in range(first_seed, first_seed + count):
    try:
        check(seed)
        if seed % 3 == 0:  # These take longer.
            check_classes(seed // 3)
    except AssertionError as error:
        raise AssertionError(f"seed {seed}") from error
