"""Makes up gardens for the scripts, and edits them as parents might."""
import itertools
import math
import random

START, CAKE = 0, 1
PACES = {"slow": 1.5, "normal": 1, "fast": 0.75}
VERSE = ["I'm <here>", "& there,", "and 6 / 2 up", "and down", 'and "everywhere".']


class Garden:
    def __init__(self, seed, places, teams, minutes=30, sight=0.1):
        rng = random.Random(seed)
        self.seed = seed
        self.minutes = minutes
        self.start, self.cake = START, CAKE
        self.names = [f"P{p}" for p in range(places)]
        self.places = range(places)
        self.teams = {
            f"T{n}": (rng.randint(1, 3), rng.choice(list(PACES)), rng.choice([100, 120, 150]))
            for n in range(teams)
        }
        # Every place can be reached without the cake, which may still be a shortcut.
        others = [p for p in self.places if p != CAKE]
        pairs = [(p, rng.choice(others[:i])) for i, p in enumerate(others) if i > 0]
        pairs += [(CAKE, p) for p in rng.sample(others, 2)]
        pairs += [rng.sample(others, 2) for _ in range(places // 2)]
        self.walks = {tuple(sorted(pair)): 5 * rng.randint(1, 8) for pair in pairs}
        self.sees = {pair for pair in itertools.combinations(others, 2) if rng.random() < sight}
        self.sees.add((CAKE, others[-1]))
        self.riddles = {
            (f"Riddle {p}-{level}", *VERSE[: (p + level) % 6]): (p, level)
            for p in self.places
            for level in (1, 2, 3)
            if p == CAKE or rng.random() < 0.85
        }
        self.extras = {}  # in seconds, by place
        # Parents list their places in any order, so the start needn't be the first.
        self.order = rng.sample(self.places, places)

    def file(self):
        names = self.names
        lines = [f"start: {names[self.start]}", f"cake: {names[self.cake]}", f"length: {self.minutes}m"]
        for name, (level, pace, clue_time) in self.teams.items():
            lines += [f"team: {name}", f"reading level: {level}", f"pace: {pace}"]
            lines += [f"clue time: {clue_time}s"]
        for p in self.order:
            lines += [f"place: {names[p]}"]
            lines += [f"walk to {names[b]}: {time}s" for (a, b), time in self.walks.items() if a == p]
            lines += [f"sees: {names[b]}" for a, b in sorted(self.sees) if a == p]
            lines += [f"hide: spot {p}"] if p % 2 else []
            lines += [f"extra time: {self.extras[p]}s"] if p in self.extras else []
            for riddle, (answer, level) in self.riddles.items():
                lines += [f"riddle {level}: {' / '.join(riddle)}"] if answer == p else []
        return "\n".join(lines)

    def quickest(self):
        time = [[0 if a == b else math.inf for b in self.places] for a in self.places]
        for (a, b), seconds in self.walks.items():
            time[a][b] = time[b][a] = seconds
        for via, a, b in itertools.product(self.places, repeat=3):
            time[a][b] = min(time[a][b], time[a][via] + time[via][b])
        return time


def any_stop(garden, rng):
    return rng.choice([p for p in garden.places if p not in (garden.start, garden.cake)])


def lock_a_place(garden, rng):
    place = any_stop(garden, rng)
    garden.riddles = {lines: about for lines, about in garden.riddles.items() if about[0] != place}


def rename_a_place(garden, rng):
    garden.names[rng.choice(garden.places)] += "x"


def reword_riddles(garden, rng):
    for lines in rng.sample(list(garden.riddles), 5):
        garden.riddles[(lines[0] + "!", *lines[1:])] = garden.riddles.pop(lines)


def move_the_cake(garden, rng):
    garden.cake = any_stop(garden, rng)


def move_the_start(garden, rng):
    garden.start = any_stop(garden, rng)


def change_a_level(garden, rng):
    team = rng.choice(list(garden.teams))
    level, pace, clue_time = garden.teams[team]
    garden.teams[team] = (level % 3 + 1, pace, clue_time)


def swap_a_team(garden, rng):
    del garden.teams[rng.choice(list(garden.teams))]
    garden.teams = {f"N{rng.randrange(10**6)}": (2, "normal", 120), **garden.teams}


EDITS = [
    lock_a_place, rename_a_place, reword_riddles, move_the_cake, move_the_start, change_a_level,
    swap_a_team,
]
