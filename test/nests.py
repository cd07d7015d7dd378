"""Helpers that build deep nests on the real disk, and run the built program on them."""
import contextlib
import os
import resource
import subprocess


def enter(parent, path):
    """Makes and opens the folders of `path` one at a time. The caller closes the result."""
    folder = os.dup(parent)
    for name in filter(None, path.split("/")):
        with contextlib.suppress(FileExistsError):
            os.mkdir(name, dir_fd=folder)
        child = os.open(name, os.O_RDONLY | os.O_DIRECTORY, dir_fd=folder)
        os.close(folder)
        folder = child
    return folder


@contextlib.contextmanager
def nest(route, count, files_of):
    """Builds ./ship with `count` levels, each at `route` in the last, and removes it afterward.

    `files_of(number)` gives a level's files, as a dict from path to text.
    """
    os.mkdir("ship")
    try:
        level = os.open("ship", os.O_RDONLY)
        for number in range(count):
            if number > 0:
                inner = enter(level, route)
                os.close(level)
                level = inner
            for path, text in files_of(number).items():
                folder = enter(level, os.path.dirname(path))
                file = os.open(os.path.basename(path), os.O_WRONLY | os.O_CREAT, dir_fd=folder)
                os.write(file, text.encode())
                os.close(file)
                os.close(folder)
        os.close(level)
        yield
    finally:
        subprocess.run(["rm", "-rf", "ship"], check=True)


def survey(open_files=None, inherited=0, options=()):
    """Returns the exit code, output and errors of a survey of ./ship."""

    def limit():
        os.closerange(3, 1024)
        for _ in range(inherited):
            os.set_inheritable(os.dup(0), True)
        if open_files:
            resource.setrlimit(resource.RLIMIT_NOFILE, (open_files, open_files))

    done = subprocess.run(
        [os.environ["PROGRAM"], "ship", *options],
        stdin=subprocess.DEVNULL,
        capture_output=True,
        text=True,
        close_fds=False,
        preexec_fn=limit,
    )
    return done.returncode, done.stdout, done.stderr


def timed_survey(open_files=None, options=()):
    """Returns the report on ./ship, and the processor time that the survey spent in its own code."""
    before = resource.getrusage(resource.RUSAGE_CHILDREN).ru_utime
    code, report, errors = survey(open_files, options=options)
    after = resource.getrusage(resource.RUSAGE_CHILDREN).ru_utime
    expect((code, errors), (0, ""))
    return report, after - before


def expect_linear_time(seconds, shapes):
    """Times each shape at a tenth of its greatest size, and then at that size.

    A shape is the arguments of `seconds`: a function that gives files, the size, and any others.
    """
    slow = []
    for files_of, most, *others in shapes:
        small, large = (seconds(files_of, size, *others) for size in (most // 10, most))
        # Ten times the size should take ten times as long. It takes a hundred if it's quadratic.
        if large > 25 * small + 0.5:
            slow.append(f"{files_of.__name__}: {small:.2f} s and then {large:.2f} s")
    expect(slow, [])


def expect(actual, expected):
    assert actual == expected, f"expected {expected!r}\nbut got {actual!r}"
