"""What the scripts share. Each script starts in an empty folder, on a real disk."""
import os
import resource
import subprocess
import sys
from typing import NamedTuple

PROGRAM = os.environ["PROGRAM"]


class Result(NamedTuple):
    code: int
    out: str
    err: str

    @property
    def lines(self):
        return self.out.splitlines()

    @property
    def plain_lines(self):
        """The lines of the output, with single spaces and no indent."""
        return [" ".join(line.split()) for line in self.lines]


def run(*arguments, code=0, through=(), stdout=subprocess.PIPE, **options):
    """Runs the program, and checks its exit code unless `code` is None. `through` is a command that
    starts the program in its turn, and `options` are those of subprocess.run."""
    command = [*through, PROGRAM, *arguments]
    done = subprocess.run(command, stdout=stdout, stderr=subprocess.PIPE, text=True, **options)
    assert code in (None, done.returncode), (
        f"{' '.join(arguments)[:200]}: expected exit code {code}, "
        f"but got {done.returncode}: {done.stderr[-500:]}"
    )
    return Result(done.returncode, done.stdout, done.stderr)


def answer_to(*arguments, **options):
    """Returns the lines of an answer that has to be full, and to come with no warning."""
    result = run(*arguments, **options)
    assert result.err == "", (arguments, result.err)
    return result.lines


def run_timed(*arguments, **options):
    """Returns the result, and the processor time that the run took."""
    before = resource.getrusage(resource.RUSAGE_CHILDREN)
    result = run(*arguments, **options)
    after = resource.getrusage(resource.RUSAGE_CHILDREN)
    return result, after.ru_utime - before.ru_utime + after.ru_stime - before.ru_stime


def write_file(path, data, offset=0, dir_fd=None):
    """Syncs the file, since some file systems count blocks only once they're written. Returns its
    allocated bytes."""
    with open(os.open(path, os.O_CREAT | os.O_WRONLY, 0o666, dir_fd=dir_fd), "wb") as file:
        file.seek(offset)
        file.write(data)
        file.flush()
        os.fsync(file.fileno())
        return allocated(file.fileno())


def allocated(file):
    """Takes a handle or a path. A symbolic link isn't followed."""
    status = os.fstat(file) if isinstance(file, int) else os.lstat(file)
    return status.st_blocks * 512


def du(path):
    return int(subprocess.check_output(["du", "-sB1", path]).split()[0])


def remove_deep(*folders):
    """Python's own rmtree can't cope with thousands of levels."""
    subprocess.run(["rm", "-rf", *folders], check=True)


def skip(reason):
    with open(os.environ["SKIP_FILE"], "w") as file:
        file.write(reason)
    sys.exit()
