"""Runs the built program, $PROGRAM, for the scripts."""
import os
import resource
import subprocess
from concurrent.futures import ThreadPoolExecutor

from printout import read_page, read_text


def hunt(*arguments):
    command = [os.environ["PROGRAM"], *arguments]
    return subprocess.run(command, text=True, capture_output=True, check=True).stdout


def run(garden, old_plan, options):
    """Plans garden.txt, or repairs `old_plan` if there is one."""
    operands = ["repair", "garden.txt", old_plan] if old_plan else ["plan", "garden.txt"]
    return hunt(*operands, "--seed", str(garden.seed + 1), *options)


def print_hunt(garden, old_plan=None, save=None):
    """Returns what the text and the page both say."""
    with open("garden.txt", "w") as file:
        file.write(garden.file())
    with ThreadPoolExecutor() as pool:
        runs = [["--save", save] if save else [], ["--html"]]
        text, page = pool.map(lambda options: run(garden, old_plan, options), runs)
    printout, webpage = read_text(text, bool(old_plan)), read_page(page, bool(old_plan))
    for part, in_text, on_page in zip(printout._fields, printout, webpage):
        assert in_text == on_page, f"the page and the text differ in their {part}"
    return printout


def refusal(garden, old_plan):
    try:
        run(garden, old_plan, [])
    except subprocess.CalledProcessError as failure:
        return failure.returncode, failure.stdout, failure.stderr


def seconds_used():
    """It's the processor's time, so that other work on the machine doesn't count."""
    usage = resource.getrusage(resource.RUSAGE_CHILDREN)
    return usage.ru_utime + usage.ru_stime
