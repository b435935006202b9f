"""Writes a whole plant's table and jobs, to time the audit on.

    python3 bench/plant.py FOLDER SCALE
    cd FOLDER && time posaudit -p positions.csv -l limits.csv -t 1 jobs/*

A scale of 1 is 20,000 positions and 2,000 jobs (65 MB).
"""
import itertools
import os
import random
import sys

LIMITS = [(-170, 170), (-90, 110), (-70, 200), (-190, 190), (-120, 120), (-360, 360)]
ACTIONS = ["PICK", "PLACE", "WELD", "APPROACH", "GLUE"]
WORDS = """Door Hinge Left Right Hood Roof Rail Sill Pillar Front Rear Upper Lower Inner Outer Clamp
    Tray Rack Seam Flange Bracket Panel Floor Trunk Fender Wheel Arch Dash Beam Gate""".split()
NOTES = ["", "", "retaught after crash", "approach", '"left side, check clamp"', "weld seam start",
         "do not touch up", "taught by night shift"]
COMMENTS = ["move to the next fixture", "check that the part is present", "weld seam 12, left side",
            "wait for the line to index", "open the gripper", "retaught on 2026-03-14 by JK"]

rng = random.Random(1)


def make_names(count):
    plain = ["p" + "".join(words) for words in itertools.permutations(WORDS, 3)]
    if count // 4 > len(plain):
        plain += ["p" + "".join(words) for words in itertools.permutations(WORDS, 4)]
    rng.shuffle(plain)
    names = []
    for n in range(count):
        kind = rng.random()
        if kind < 0.125:
            names.append(plain.pop())
        elif kind < 0.55:
            names.append(f"P{n:04}")
        elif kind < 0.6:
            names.append(f"HOME_{n}")
        else:
            names.append(f"ST{n // 200}_{rng.choice(ACTIONS)}_{n % 200}")
    return names


def make_row(name):
    pose = [rng.uniform(low, high) for low, high in LIMITS]
    if rng.random() < 0.012:
        joint = rng.randrange(6)
        pose[joint] = LIMITS[joint][1] + rng.uniform(0.001, 9)
    return ",".join([name] + [f"{angle:.3f}" for angle in pose] + [rng.choice(NOTES)])


def make_move():
    return rng.choice([
        f"  MOVJ @ VJ={rng.randrange(5, 100)}.00 TOOL={rng.randrange(8)}",
        f"  MOVL @ V={rng.randrange(50, 1500)}.0 PL={rng.randrange(5)} TOOL={rng.randrange(8)}",
        f"  MoveL @, v{rng.choice([50, 100, 500, 1000])}, z10, tGripper;",
        f"  MoveJ @, v{rng.choice([500, 1000])}, fine, tool{rng.randrange(4)};",
    ]).split("@")


def make_other():
    return rng.choice([
        f"  DOUT OT#({rng.randrange(256)}) {rng.choice(['ON', 'OFF'])}",
        f"  SetDO doGripper{rng.randrange(4)}, {rng.randrange(2)};",
        f"  WAIT IN#({rng.randrange(256)})=ON T={rng.randrange(10)}.00",
        f"  WaitTime 0.{rng.randrange(10)};",
        f"  ! {rng.choice(COMMENTS)}",
        f"  ; {rng.choice(COMMENTS)}",
    ])


def misspell(name):
    return name + rng.choice(["00000", "00001"] if name[-1].isdigit() else ["x", "Old"])


def main(folder, scale):
    os.makedirs(f"{folder}/jobs", exist_ok=True)
    with open(f"{folder}/limits.csv", "w") as out:
        out.write("joint,min,max\n")
        out.writelines(f"{i + 1},{low},{high}\n" for i, (low, high) in enumerate(LIMITS))

    names = make_names(20_000 * scale)
    with open(f"{folder}/positions.csv", "w") as out:
        out.write("name,j1,j2,j3,j4,j5,j6,notes\n")
        out.writelines(make_row(name) + "\n" for name in names)

    used = [name for name in names if rng.random() >= 0.1]
    moves = [make_move() for _ in range(5000)]
    others = [make_other() for _ in range(5000)]
    for job in range(2000 * scale):
        own = rng.sample(used, 300)
        lines = []
        for _ in range(rng.randrange(800, 1200)):
            if rng.random() < 0.6:
                name = rng.choice(own)
                lines.append((misspell(name) if rng.random() < 0.001 else name).join(rng.choice(moves)))
            else:
                lines.append(rng.choice(others))
        with open(f"{folder}/jobs/{job:05}.job", "w") as out:
            out.write("\n".join(lines) + "\n")


main(sys.argv[1], int(sys.argv[2]))
