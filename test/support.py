"""What the scripts in this folder share. Each script starts in an empty folder of its own."""
import array
import os
import pathlib
import re
import subprocess
import sys

PROJECT = pathlib.Path(__file__).resolve().parent.parent
sys.path.append(str(PROJECT / "tools"))  # So that a script can import the simulator.

README = (PROJECT / "README.md").read_text()
SECOND = 10**9
TIME_BITS = (1 << 56) - 1
UNSTEADY = "the count rate isn't steady, so take a shorter stretch or end the range lower"
IMPRECISE = "Y_infinity is less than ten times its error, so take a longer run or end the range higher"


def feynman(path, options, gate="4us", fit_from="16us", fit_to="50ms"):
    """Runs the built program on a file. The defaults are those of README.md's examples."""
    options = f"--gate {gate} --fit-from {fit_from} --fit-to {fit_to} {options}".split()
    command = [os.environ["PROGRAM"], path, *options]
    return subprocess.run(command, capture_output=True, text=True, errors="surrogateescape")


def analyze(events, options, **widths):
    """The same, for a run of these events."""
    pathlib.Path("events.run").write_bytes(array.array("Q", events))
    return feynman("events.run", options, **widths)


def run_readme_examples(*, about_tubes):
    """Runs README.md's commands as they're written, and returns how many there were. Each has to
    print the lines that are under it, where "..." stands for any lines."""
    os.mkdir("tmp")
    os.symlink(PROJECT / "tools", "tools")
    blocks = re.findall(r"^```console\n(.*?)^```", README, re.M | re.S)
    own = "".join(block for block in blocks if ("--tubes" in block) == about_tubes)
    examples = re.findall(r"^\$ (.*)\n((?:(?!\$ ).*\n)*)", own, re.M)
    for command, shown in examples:
        command = command.replace("tmp/main", '"$PROGRAM"')
        ran = subprocess.run(command, shell=True, capture_output=True, text=True)
        assert ran.returncode == (1 if "no decay constant" in shown else 0), ran
        assert ran.stderr == "".join(re.findall(r"^feynman: .*\n", shown, re.M)), ran
        pattern = r"(?:.*\n)*".join(map(re.escape, shown.split("...\n")))
        assert re.fullmatch(pattern, ran.stdout + ran.stderr), ran
    return len(examples)


def read_events(path):
    return array.array("Q", pathlib.Path(path).read_bytes())


def expect_alpha(ran, alpha):
    """Expects this alpha with no caution, and README.md to give the same figure."""
    assert ran.returncode == 0 and not ran.stderr and f"= {alpha} per s" in ran.stdout, ran
    assert alpha in README, alpha


def expect_true_alpha(ran):
    """The simulator's alpha is 500 per second."""
    assert ran.returncode == 0 and not ran.stderr, ran
    alpha, error = map(float, re.search(r"^alpha += (\S+) \+/- (\S+)", ran.stdout, re.M).groups())
    assert error < 10 and abs(alpha - 500) < 3 * error, ran.stdout


def expect_no_fit(ran, reason):
    assert ran.returncode == 1 and ran.stderr == f"feynman: no decay constant: {reason}\n", ran
    assert "alpha" not in ran.stdout and "Y_corrected" in ran.stdout, ran.stdout


def expect_close_events(ran, events, alpha):
    caution = f"feynman: caution: two {events} apart, which is under half the dead time\n"
    assert ran.returncode == 0 and ran.stderr == caution and f"= {alpha} per s" in ran.stdout, ran


def expect_bad_file(ran, words):
    assert ran.returncode == 2 and not ran.stdout and words in ran.stderr, ran
