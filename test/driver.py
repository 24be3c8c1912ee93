"""Runs cases through the built package, for the scripts beside this file."""

import subprocess
import sys
import tempfile


def check(cases):
    """Each case is a line for tests/driver, and a check of the words in its answer."""
    with tempfile.TemporaryDirectory() as folder:
        program = f"{folder}/driver"
        subprocess.run(["stet", "build", "tests/driver/main.stet", "-o", program], check=True)
        questions = "".join(f"{line}\n" for line, _ in cases)
        output = subprocess.run([program], input=questions, encoding="utf-8", stdout=subprocess.PIPE, check=True, timeout=120)

    answers = output.stdout.splitlines()
    assert len(answers) == len(cases)
    wrong = [(line, answer) for (line, is_right), answer in zip(cases, answers) if not is_right(answer.split())]
    for line, answer in wrong[:10]:
        print(f"{line[:200]}\n  gave {answer[:200]}")
    print(f"{len(cases) - len(wrong)} of {len(cases)} agree")
    sys.exit(1 if wrong else 0)
