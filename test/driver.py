"""The setup that the scripts beside this file share. It runs their cases through the built package."""

import decimal
import random
import subprocess
import sys
import tempfile

from answers import context

if hasattr(sys, "set_int_max_str_digits"):
    sys.set_int_max_str_digits(0)
decimal.setcontext(context(120))
rng = random.Random(1)

# The default size limit.
LIMIT = 65536

cases = []


def expect(line, is_right):
    """Adds a case: a line for tests/driver, and a check of its answer from answers.py."""
    cases.append((line, is_right))


def run_cases():
    with tempfile.TemporaryDirectory() as folder:
        program = f"{folder}/driver"
        subprocess.run(["stet", "build", "tests/driver/main.stet", "-o", program], check=True)
        questions = "".join(f"{line}\n" for line, _ in cases)
        output = subprocess.run([program], input=questions, encoding="utf-8", stdout=subprocess.PIPE, check=True, timeout=120)

    answers = output.stdout.splitlines()
    assert len(answers) == len(cases)
    wrong = [(line, answer) for (line, is_right), answer in zip(cases, answers) if not is_right(answer.split())]
    for line, answer in wrong[:10]:
        print(f"{line[:200]}\n  gave {answer[:200]}")
    print(f"{len(cases) - len(wrong)} of {len(cases)} agree")
    sys.exit(1 if wrong else 0)
