"""Writes permutations as the program's arguments, for the scripts."""
from itertools import combinations, permutations


def cycle(points):
    return "(" + " ".join(map(str, points)) + ")"


def sending(images):
    """Writes the permutation that sends the points 0, 1, 2 and so on to these."""
    return "[" + " ".join(str(image + 1) for image in images) + "]"


def targets(*texts):
    return [word for text in texts for word in ["--target", text]]


def all_cycles(points, length):
    """Returns a rising cycle through each choice of that many points."""
    return [cycle(chosen) for chosen in combinations(range(1, points + 1), length)]


def separate_swaps(count):
    return [cycle([point, point + 1]) for point in range(1, 2 * count, 2)]


def pancake_flips(points):
    return [sending(reversed(range(count))) for count in range(2, points + 1)]


def four_cycles(points):
    return [cycle((first, *order)) for first, *rest in combinations(range(1, points + 1), 4)
            for order in permutations(rest)]


def affine_moves(prime, multiplier):
    """x goes to x + 1, and to a multiple of x."""
    return [sending((x + 1) % prime for x in range(prime)),
            sending(x * multiplier % prime for x in range(prime))]


def primitive_root(prime):
    return next(root for root in range(2, prime)
                if len({pow(root, power, prime) for power in range(prime - 1)}) == prime - 1)


def linear_moves(prime):
    """These make GL(2, prime). Point prime * x + y stands for the vector (x, y)."""
    vectors = [divmod(point, prime) for point in range(1, prime * prime)]
    return [sending(prime * ((a * x + c * y) % prime) + (b * x + d * y) % prime - 1
                    for x, y in vectors)
            for a, b, c, d in [(primitive_root(prime), 0, 0, 1), (-1, 1, -1, 0)]]
