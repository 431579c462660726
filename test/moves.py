"""Writes permutations as the program's arguments, for the scripts."""
from itertools import accumulate, combinations, permutations


def cycle(points):
    return "(" + " ".join(map(str, points)) + ")"


def turn(first, last):
    """Writes the cycle through all of the points from one to the other, upward or downward."""
    step = 1 if first <= last else -1
    return cycle(range(first, last + step, step))


def separate_cycles(*lengths):
    """Writes one move, which has cycles of these lengths."""
    return "".join(turn(end - length + 1, end) for length, end in zip(lengths, accumulate(lengths)))


def sending(images):
    """Writes the permutation that sends the points 0, 1, 2 and so on to these."""
    return "[" + " ".join(str(image + 1) for image in images) + "]"


def targets(*texts):
    return [word for text in texts for word in ["--target", text]]


def all_cycles(points, length):
    """Returns a rising cycle through each choice of that many points."""
    return [cycle(chosen) for chosen in combinations(range(1, points + 1), length)]


def separate_swaps(count):
    return [cycle([point, point + 1]) for point in range(1, 2 * count, 2)]


def neighbor_swaps(points):
    return [turn(point, point + 1) for point in range(1, points)]


def swap_and_cycle(points):
    """These make the symmetric group."""
    return ["(1 2)", turn(1, points)]


def pancake_flips(points):
    return [sending(reversed(range(count))) for count in range(2, points + 1)]


def four_cycles(points):
    return [cycle((first, *order)) for first, *rest in combinations(range(1, points + 1), 4)
            for order in permutations(rest)]


def affine_moves(prime, multiplier):
    """x goes to x + 1, and to a multiple of x."""
    return [sending((x + 1) % prime for x in range(prime)),
            sending(x * multiplier % prime for x in range(prime))]


def projective_moves(prime, zero):
    """These make PSL(2, prime), from x + 1 and -1/x. Point zero + x stands for x, and the point
    after those for infinity."""
    pairs = [(0, prime)] + [(x, prime - pow(x, -1, prime)) for x in range(1, prime)]
    return [turn(zero, zero + prime - 1),
            "".join(cycle([zero + x, zero + y]) for x, y in pairs if x < y)]


def primitive_root(prime):
    return next(root for root in range(2, prime)
                if len({pow(root, power, prime) for power in range(prime - 1)}) == prime - 1)


def linear_moves(prime):
    """These make GL(2, prime). Point prime * x + y stands for the vector (x, y)."""
    vectors = [divmod(point, prime) for point in range(1, prime * prime)]
    return [sending(prime * ((a * x + c * y) % prime) + (b * x + d * y) % prime - 1
                    for x, y in vectors)
            for a, b, c, d in [(primitive_root(prime), 0, 0, 1), (-1, 1, -1, 0)]]


# The Mathieu groups.
M23 = [turn(1, 23), "(3 17 10 7 9)(4 13 14 19 5)(8 18 11 12 23)(15 20 22 21 16)"]
M24 = M23 + ["(1 24)(2 23)(3 12)(4 16)(5 18)(6 10)(7 20)(8 14)(9 21)(11 17)(13 22)(15 19)"]

# The quarter turns of the 2 by 2 by 2 Rubik's cube, and of the 3 by 3 by 3 one.
SMALL_CUBE = [
    "U=(1 3 8 6)(9 33 25 17)(11 35 27 19)",
    "F=(17 19 24 22)(6 25 43 16)(8 30 41 11)",
    "R=(25 27 32 30)(3 38 43 19)(8 33 48 24)",
]
CUBE = [
    "U=(1 3 8 6)(2 5 7 4)(9 33 25 17)(10 34 26 18)(11 35 27 19)",
    "L=(9 11 16 14)(10 13 15 12)(1 17 41 40)(4 20 44 37)(6 22 46 35)",
    "F=(17 19 24 22)(18 21 23 20)(6 25 43 16)(7 28 42 13)(8 30 41 11)",
    "R=(25 27 32 30)(26 29 31 28)(3 38 43 19)(5 36 45 21)(8 33 48 24)",
    "B=(33 35 40 38)(34 37 39 36)(3 9 46 32)(2 12 47 29)(1 14 48 27)",
    "D=(41 43 48 46)(42 45 47 44)(14 22 30 38)(15 23 31 39)(16 24 32 40)",
]
