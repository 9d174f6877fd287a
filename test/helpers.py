# Shared by the Python scripts here. Their cases run side by side, each in a folder of its own.
import concurrent.futures, os, pty, select, socket, subprocess, sys, tempfile, time, traceback, tty

PROGRAM = os.environ["PROGRAM"]
LOST = "\n  output: some of the command's output was lost\n"
PLACES = ["pipe", "named pipe", "socket", "terminal"]

# What a job can call, as in helpers.sh.
PRELUDE = """
say() { echo "$*" >&3; read -r answer <&4 || answer=closed; }
pause() {
  echo $$ > paused
  for _ in $(seq 1200); do [ -e proceed ] && return; sleep 0.05; done
  exit 99
}
"""


def eventually(is_true):
    give_up = time.monotonic() + 30
    while not is_true():
        assert time.monotonic() < give_up, "never true"
        time.sleep(0.01)


def read_until(reader, ending=None):
    """Reads until the bytes include `ending`, or else until the stream ends."""
    received = bytearray()
    while ending is None or ending not in received:
        assert select.select([reader], [], [], 30)[0], f"nothing came after {received[-200:]}"
        try:
            chunk = os.read(reader, 65536)
        except OSError:  # This is how a terminal ends.
            chunk = b""
        if not chunk:
            assert ending is None, f"it ended after {received[-200:]}"
            break
        received += chunk
    return bytes(received)


class Case:
    def __init__(self, folder):
        self.folder, self.wrapper = folder, None

    def path(self, name):
        return os.path.join(self.folder, name)

    def has(self, name):
        return os.path.exists(self.path(name))

    def read(self, name):
        with open(self.path(name)) as file:
            return file.read()

    def create(self, name):
        return os.open(self.path(name), os.O_WRONLY | os.O_CREAT)

    def place(self, kind):
        """Returns the reading and the writing end of somewhere for output to go."""
        if kind == "pipe":
            return os.pipe()
        if kind == "named pipe":
            os.mkfifo(self.path("fifo"))
            reader = os.open(self.path("fifo"), os.O_RDONLY | os.O_NONBLOCK)
            return reader, os.open(self.path("fifo"), os.O_WRONLY)
        if kind == "socket":
            return tuple(end.detach() for end in socket.socketpair())
        reader, writer = pty.openpty()
        tty.setraw(writer)
        return reader, writer

    def launch(self, words, stdout=None, stderr=None, stdin=subprocess.DEVNULL):
        """A stream that isn't given goes to the file `output` or `report`. Closes the others."""
        stdout, stderr = stdout or self.create("output"), stderr or self.create("report")
        self.wrapper = subprocess.Popen(words, cwd=self.folder, stdin=stdin, stdout=stdout, stderr=stderr)
        for descriptor in {stdout, stderr}:
            os.close(descriptor)

    def start(self, job, options=("--window", "1h"), **streams):
        self.launch(["setsid", PROGRAM, *options, "sh", "-ec", PRELUDE + job], **streams)

    def await_file(self, name):
        eventually(lambda: self.has(name))

    def proceed(self):
        os.close(self.create("proceed"))

    def expect_exit(self, code):
        got = self.wrapper.wait(30)
        assert got == code, f"expected exit code {code}, but got {got}"


def run_case(test, *arguments):
    with tempfile.TemporaryDirectory(dir=".", ignore_cleanup_errors=True) as folder:
        case = Case(os.path.abspath(folder))
        try:
            test(case, *arguments)
            return ""
        except Exception:
            report = case.read("report") if case.has("report") else ""
            return f"FAILED: {test.__name__} {arguments}\n{traceback.format_exc()}{report}\n"
        finally:
            if case.wrapper:
                case.wrapper.kill()


def run_all(cases):
    """Each case is a function, and then its arguments after the Case."""
    with concurrent.futures.ThreadPoolExecutor(6) as pool:
        sys.exit("".join(pool.map(lambda case: run_case(*case), cases)) or 0)
