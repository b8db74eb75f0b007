"""Helpers for the scripts that drive the built program with real processes and signals."""
import concurrent.futures
import contextlib
import fcntl
import json
import os
import signal
import subprocess
import tempfile
import time

PROGRAM = os.path.abspath(os.environ["PROGRAM"])


def keep_load_apart():
    """Scripts run side by side. Those that load the machine, or time the program, take turns."""
    fcntl.flock(os.open(PROGRAM, os.O_RDONLY), fcntl.LOCK_EX)


def eventually(condition, seconds=20):
    deadline = time.monotonic() + seconds
    while not (value := condition()):
        assert time.monotonic() < deadline, "gave up waiting"
        time.sleep(0.01)
    return value


def is_running(pid):
    try:
        with open(f"/proc/{pid}/stat") as stat:
            return stat.read().rpartition(")")[2].split()[0] != "Z"
    except (FileNotFoundError, ProcessLookupError):
        return False


def count_reads(pid):
    with open(f"/proc/{pid}/io") as counts:
        return int(dict(line.split(": ") for line in counts)["syscr"])


def since_boot():
    return time.clock_gettime(time.CLOCK_BOOTTIME)


def made(span):
    """Returns when a call in a report was made, in seconds since boot. Its id begins with that."""
    return int(span["call"][:14], 16) / 1e6


def ended(span):
    return made(span) + span["times_ms"]["total"] / 1e3


class Office:
    """A shared folder and the processes that use it. Scripts run in `home`, with fcall on PATH."""

    def __init__(self, home):
        self.home = home
        self.processes = []
        os.mkdir(self.path("bin"))
        os.symlink(PROGRAM, self.path("bin/fcall"))
        self.env = dict(
            os.environ, FCALL_FOLDER="shared", PATH=f"{self.path('bin')}:{os.environ['PATH']}"
        )
        self.env.pop("FCALL_CALL", None)

    def path(self, name):
        return os.path.join(self.home, name)

    def start(self, *arguments, **streams):
        streams = dict(stdin=subprocess.DEVNULL, stdout=subprocess.PIPE, stderr=subprocess.PIPE) | streams
        process = subprocess.Popen([PROGRAM, *arguments], cwd=self.home, env=self.env, **streams)
        self.processes.append(process)
        return process

    def run(self, *arguments, input=b""):
        process = self.start(*arguments, stdin=subprocess.PIPE)
        return finish(process, input)

    def shell(self, script, stdin=subprocess.DEVNULL):
        """Returns what a shell script prints, outside any call."""
        return subprocess.run(
            ["sh", "-c", script], cwd=self.home, env=self.env, stdin=stdin, capture_output=True
        ).stdout

    def ask(self, service, timeout, within, input=b""):
        """Returns the exit code, answer and errors of a call that has to take under `within` s."""
        started = time.monotonic()
        result = self.run("call", service, "--tree", "off", "--timeout", timeout, input=input)
        took = time.monotonic() - started
        assert took < within, (took, result.returncode, result.stderr[-200:])
        return result.returncode, result.stdout, result.stderr

    def call_with_report(self, *arguments, report="tree.json", input=b""):
        """Returns a call's result, and the tree that it saved."""
        result = self.run("call", *arguments, "--report", report, input=input)
        return result, self.read_report(report)

    def serve(self, services, script, shell="sh", jobs=None):
        """Starts a worker that runs a shell script, and waits for its offer."""
        offers = [word for service in services.split() for word in ("--offer", service)]
        if jobs:
            offers += ["--jobs", str(jobs)]
        with open(self.path("log"), "ab") as log:
            worker = self.start("serve", *offers, shell, "-c", script, stdout=log, stderr=log)
        eventually(lambda: f"\n{worker.pid}-" in "\n" + self.run("workers").stdout.decode())
        return worker

    def read(self, name):
        with contextlib.suppress(FileNotFoundError), open(self.path(name)) as file:
            return file.read()
        return ""

    def read_report(self, name="tree.json"):
        return json.loads(self.read(name))

    def write(self, name, text):
        with open(self.path(name), "w") as file:
            file.write(text)

    def wait_for_pid(self, name):
        return int(eventually(lambda: self.read(name).strip()))

    def chains_and_tickets(self):
        folders = [self.path("shared/chains"), self.path("shared/queue")]
        return [name for folder in folders if os.path.isdir(folder) for name in os.listdir(folder)]


def finish(process, input=None):
    stdout, stderr = process.communicate(input, timeout=100)
    return subprocess.CompletedProcess(process.args, process.returncode, stdout, stderr.decode())


def expect(result, code, message=""):
    assert result.returncode == code and message in result.stderr, result


def ask_together(office, *calls):
    """Makes each (delay, service, timeout[, input]). Returns its exit code, output and end time."""
    started = time.monotonic()

    def ask(delay, service, timeout, input=b""):
        time.sleep(delay)
        return *office.ask(service, timeout, within=20, input=input), time.monotonic() - started

    with concurrent.futures.ThreadPoolExecutor(len(calls)) as pool:
        return list(pool.map(ask, *zip(*calls)))


def expect_endings(results, endings):
    """Compares calls, in the order that they ended, with each (exit code, answer, seconds)."""
    results = sorted(results, key=lambda result: result[3])
    assert [result[:2] for result in results] == [ending[:2] for ending in endings], results
    for result, ending in zip(results, endings):
        assert ending[2] <= result[3] < ending[2] + 0.3, results


def test(body, *case):
    """Runs the function that it decorates at once, in an office of its own."""
    title = " ".join(map(str, [body.__name__, *case]))
    started = time.monotonic()
    with tempfile.TemporaryDirectory(dir=".", ignore_cleanup_errors=True) as home:
        office = Office(os.path.abspath(home))
        try:
            body(office, *case)
        except BaseException:
            print(office.read("log")[-4000:])
            print(f"{title}: failed")
            raise
        finally:
            for process in office.processes:
                process.send_signal(signal.SIGKILL)
                process.wait()
    print(f"{title}: {time.monotonic() - started:.1f}s")


def test_each(*cases):
    """The same, once for each case, which the function takes after its office."""

    def run(body):
        for case in cases:
            test(body, case)

    return run
