# Shared by the Python scripts here. Their cases run side by side, each in a folder of its own.
import concurrent.futures, os, pathlib, pty, select, signal, socket, subprocess, sys, tempfile, time
import traceback, tty

PROGRAM = os.environ["PROGRAM"]
LOST = "\n  output: some of the command's output was lost\n"
PLACES = ["pipe", "named pipe", "socket", "terminal"]

# Lines for bash that put a job in various process groups, and may exit before it does.
ARRANGEMENTS = [
    "sh job; exit $?",
    "sh job &",
    "timeout 60 sh job; exit $?",
    "timeout 60 sh job &",
    "timeout 60 timeout 60 sh job; exit $?",
    "set -m; sh job & wait",
    "set -m; sleep 0.1 & sh job &",
]

COMMANDS = pathlib.Path(__file__).resolve().parent / "commands"
PRELUDE = (COMMANDS / "prelude.sh").read_text()


def python_command(script, *arguments):
    """The words that run one of the scripts in commands/."""
    return [sys.executable, "-B", "-S", str(COMMANDS / script), *map(str, arguments)]


def eventually(is_true):
    give_up = time.monotonic() + 30
    while not is_true():
        assert time.monotonic() < give_up, "never true"
        time.sleep(0.01)


def await_state(pid, letter):
    """The letter is T for a process that's suspended, or Z for one that has ended and isn't reaped."""
    eventually(lambda: f"\nState:\t{letter}" in pathlib.Path(f"/proc/{pid}/status").read_text())


def await_reaped(pid):
    eventually(lambda: not os.path.exists(f"/proc/{pid}"))


def read_until(reader, ending=None):
    """Reads until the bytes include `ending`, or else until the stream ends."""
    received = bytearray()
    while ending is None or ending not in received:
        assert select.select([reader], [], [], 30)[0], f"nothing came after {received[-200:]}"
        try:
            chunk = os.read(reader, 65536)
        except OSError:  # This is how a terminal ends.
            chunk = b""
        if not chunk:
            assert ending is None, f"it ended after {received[-200:]}"
            break
        received += chunk
    return bytes(received)


class Case:
    def __init__(self, folder):
        self.folder, self.wrapper = folder, None

    def path(self, name):
        return os.path.join(self.folder, name)

    def has(self, name):
        return os.path.exists(self.path(name))

    def read(self, name):
        with open(self.path(name)) as file:
            return file.read()

    def create(self, name):
        return os.open(self.path(name), os.O_WRONLY | os.O_CREAT | os.O_TRUNC)

    def write_job(self, job):
        """Makes a script for `sh job`, which can call what commands/prelude.sh defines."""
        pathlib.Path(self.path("job")).write_text(PRELUDE + job)

    def place(self, kind):
        """Returns the reading and the writing end of somewhere for output to go."""
        if kind == "pipe":
            return os.pipe()
        if kind == "named pipe":
            os.mkfifo(self.path("fifo"))
            reader = os.open(self.path("fifo"), os.O_RDONLY | os.O_NONBLOCK)
            return reader, os.open(self.path("fifo"), os.O_WRONLY)
        if kind == "socket":
            return tuple(end.detach() for end in socket.socketpair())
        reader, writer = pty.openpty()
        tty.setraw(writer)
        return reader, writer

    def launch(self, words, stdout=None, stderr=None, stdin=subprocess.DEVNULL):
        """A stream that isn't given goes to the file `output` or `report`. Closes the others."""
        stdout, stderr = stdout or self.create("output"), stderr or self.create("report")
        self.wrapper = subprocess.Popen(words, cwd=self.folder, stdin=stdin, stdout=stdout, stderr=stderr)
        for descriptor in {stdout, stderr}:
            os.close(descriptor)

    def start(self, job, options=("--window", "1h"), **streams):
        """The job is shell text, which can call what commands/prelude.sh defines."""
        self.start_command(["sh", "-ec", PRELUDE + job], options, **streams)

    def start_arranged(self, arrangement, job):
        self.write_job(job)
        self.start_command(["bash", "-c", arrangement])

    def start_command(self, words, options=("--window", "1h"), **streams):
        """The wrapper leads a group, like a job at a terminal."""
        self.launch(["setsid", PROGRAM, *options, *words], **streams)

    def await_file(self, name):
        eventually(lambda: self.has(name))

    def await_notice(self, words):
        eventually(lambda: words in self.read("report"))

    def await_pid(self, name):
        eventually(lambda: self.has(name) and self.read(name))
        return int(self.read(name))

    def await_pause(self):
        """Returns the job's pid."""
        return self.await_pid("paused")

    def proceed(self):
        os.close(self.create("proceed"))

    def suspend_wrapper(self):
        """Until it's woken, the wrapper is as late as a slow disk or a busy machine could make it."""
        self.wrapper.send_signal(signal.SIGSTOP)
        await_state(self.wrapper.pid, "T")

    def wake_wrapper(self):
        self.wrapper.send_signal(signal.SIGCONT)

    def expect_exit(self, code):
        got = self.wrapper.wait(30)
        assert got == code, f"expected exit code {code}, but got {got}"

    def expect_end(self, code, output="", report_has=""):
        """Checks the exit code, all of the output, and the report, which has to agree with the code."""
        self.expect_exit(code)
        assert self.read("output") == output, self.read("output")
        report = self.read("report")
        assert report_has in report, f"expected {report_has!r} in the report"
        assert report.startswith("safepoint: finished\n") == (code == 0)


def run_case(test, *arguments):
    with tempfile.TemporaryDirectory(dir=".", ignore_cleanup_errors=True) as folder:
        case = Case(os.path.abspath(folder))
        try:
            test(case, *arguments)
            return ""
        except Exception:
            report = case.read("report") if case.has("report") else ""
            return f"FAILED: {test.__name__} {arguments}\n{traceback.format_exc()}{report}\n"
        finally:
            if case.wrapper:
                case.wrapper.kill()


def run_all(cases, at_once=6):
    """Each case is a function, and then its arguments after the Case."""
    with concurrent.futures.ThreadPoolExecutor(at_once) as pool:
        sys.exit("".join(pool.map(lambda case: run_case(*case), cases)) or 0)
