#!/usr/bin/env python3
"""Records real processes with the built program, and annotates lines about them."""
import datetime
import os
import signal
import subprocess
import threading
import time

PROGRAM = os.environ["PROGRAM"]


def run(*arguments, **options):
    return subprocess.run([PROGRAM, *arguments], stdout=subprocess.PIPE, check=True, **options).stdout


def wait_until(condition, what):
    deadline = time.monotonic() + 30
    while not condition():
        assert time.monotonic() < deadline, f"gave up waiting for {what}"
        time.sleep(0.02)


class Recording:
    def __init__(self, path, root):
        self.path = path
        self.process = subprocess.Popen([PROGRAM, "record", path, str(root), "--interval", "20ms"])

    def __enter__(self):
        wait_until(lambda: os.path.exists(self.path) and self.listing(), "the first sample")
        return self

    def __exit__(self, *_):
        self.process.terminate()
        assert self.process.wait(30) == 0

    def listing(self, *pids):
        return run("list", self.path, *map(str, pids)).decode()

    def wait_for(self, pid, text):
        wait_until(lambda: text in self.listing(pid), f"{text} in the history of {pid}")

    def note(self, line):
        output = run("annotate", self.path, input=line.encode()).decode()
        assert output.startswith(line + "\t# "), output
        return output[len(line) + 3:]


def line_about(pid, precision="milliseconds"):
    now = datetime.datetime.now(datetime.timezone.utc)
    return f"{now.isoformat(timespec=precision)} process {pid} failed"


def line_in_mid_life(recording, pid, program):
    """Returns a line from a time at which the recorder sees the process before and after."""
    recording.wait_for(pid, program)
    time.sleep(0.2)
    line = line_about(pid)
    time.sleep(0.2)

    # Another process makes the recorder write an entry.
    marker = subprocess.Popen(["sleep", "60"])
    recording.wait_for(marker.pid, "sleep")
    end(marker)
    return line


def end(process):
    process.kill()
    process.wait()


def check(text, *parts):
    for part in parts:
        assert part in text, f"expected {part!r} in {text!r}"


def test_programs_and_ancestry():
    shell = subprocess.Popen(["sh", "-c", "read line; exec sleep 61"], stdin=subprocess.PIPE)
    with Recording("programs", os.getpid()) as recording:
        as_shell = line_in_mid_life(recording, shell.pid, "read line")
        shell.stdin.close()
        as_sleep = line_in_mid_life(recording, shell.pid, '"sleep 61"')
        end(shell)

    check(recording.note(as_shell), f"{shell.pid} identified: ", ' running sh "sh -c', f"[{os.getpid()}]")
    check(recording.note(as_sleep), f"{shell.pid} identified: ", ' running sleep "sleep 61"')
    check(recording.listing(shell.pid), "ended    between")
    assert os.stat("programs").st_mode & 0o077 == 0


def test_hostile_name():
    name = b"a) S 1\n\t\xff"
    os.symlink("/bin/sh", name)
    process = subprocess.Popen([b"./" + name, "-c", "read line"], stdin=subprocess.PIPE)
    with Recording("hostile", os.getpid()) as recording:
        line = line_in_mid_life(recording, process.pid, "read line")
        end(process)

    check(recording.note(line), "identified: ", r' running "a) S 1\u000a\u0009\xff" ')


def test_line_at_the_end_of_a_life():
    """The rest of the machine may happen to make the counter unusable, so this has a few tries."""
    for attempt in range(5):
        process = subprocess.Popen(["sleep", "62"])
        with Recording(f"end{attempt}", process.pid) as recording:
            time.sleep(1.2)
            line = line_about(process.pid, "seconds")
            end(process)
            assert recording.process.wait(30) == 0, "it should stop by itself"

        note = recording.note(line)
        check(note, ' probably running sleep "sleep 62"')
        if note.startswith(f"{process.pid} identified: "):
            return
        check(note, f"{process.pid} uncertain: ")

    raise AssertionError(f"never identified: {note}")


def start_with_number(pid, pid_max, command):
    """Uses up numbers until the kernel gives this one out again. Another process may get it first."""
    for _ in range(5 * pid_max):
        thread = threading.Thread()
        thread.start()
        thread.join()
        if 0 < pid - thread.native_id <= 8:
            for _ in range(8):
                process = subprocess.Popen(command)
                if process.pid == pid:
                    return process
                end(process)

    raise AssertionError(f"never got number {pid}")


def test_reused_number():
    with open("/proc/sys/kernel/pid_max") as file:
        pid_max = int(file.read())
    if pid_max > 65536:
        print("pid_max is too high to go round, so a real reuse of a number wasn't tried")
        return

    # The kernel doesn't reuse the lowest numbers.
    while (first := subprocess.Popen(["sleep", "63"])).pid < 400:
        end(first)

    pid = first.pid
    with Recording("reused", os.getpid()) as recording:
        about_first = line_in_mid_life(recording, pid, '"sleep 63"')
        end(first)
        second = start_with_number(pid, pid_max, ["sleep", "64"])
        about_second = line_in_mid_life(recording, pid, '"sleep 64"')
        end(second)

    check(recording.note(about_first), f"{pid} identified: ", ' running sleep "sleep 63"')
    check(recording.note(about_second), f"{pid} identified: ", ' running sleep "sleep 64"')
    blurred = run("annotate", "reused", "--slack", "10m", input=about_first.encode()).decode()
    check(blurred, f"{pid} ambiguous: ", '"sleep 63"', '"sleep 64"')


def test_processes_that_end_while_they_are_read():
    script = "for i in 1 2 3; do (for j in $(seq 700); do /bin/true; done) & done; wait"
    storm = subprocess.Popen(["sh", "-c", f"read line; {script}"], stdin=subprocess.PIPE)
    with Recording("storm", storm.pid) as recording:
        storm.stdin.close()
        storm.wait()
        recording.process.send_signal(signal.SIGINT)
        assert recording.process.wait(30) == 0

    check(recording.listing(), f"under    sh[{storm.pid}]")


def test_script_that_records_itself():
    script = '"$0" record own $$ & echo $!; read line'
    shell = subprocess.Popen(["sh", "-c", script, PROGRAM], stdin=subprocess.PIPE, stdout=subprocess.PIPE)
    recorder = int(shell.stdout.readline())
    wait_until(lambda: os.path.exists("own") and run("list", "own"), "the first sample")
    try:
        # The recorder has the shell's output open until it stops.
        shell.communicate(timeout=30)
    except subprocess.TimeoutExpired:
        os.kill(recorder, signal.SIGTERM)
        raise AssertionError("it should stop by itself")

    # The shell wasn't reaped until then, so it still had its number.
    check(run("list", "own", str(shell.pid)).decode(), "ran      sh ", "no end recorded")


def test_script_that_relaunches_itself():
    with open("relay.sh", "w") as file:
        file.write('if [ $1 -gt 0 ]; then sh $0 $(($1 - 1)) &\n')
        file.write('else sleep 6; echo "$(date +%s) pid=$$"; sleep 2; fi\n')

    # The session's leader isn't reaped until the end, so each step is found by its session.
    command = ["sh", "-c", "read line; sh relay.sh 1000"]
    job = subprocess.Popen(command, start_new_session=True, stdin=subprocess.PIPE, stdout=subprocess.PIPE)
    with Recording("relay", job.pid) as recording:
        job.stdin.close()
        line = job.stdout.read().decode().strip()
        assert recording.process.wait(30) == 0, "it should stop by itself"

    job.wait()
    check(recording.note(line), " identified: ", ' running sh "sh relay.sh 0"')


def test_exec_just_before_the_end():
    script = "read line; exec sh -c 'echo $(date +%s.%N) pid=$$'"
    shell = subprocess.Popen(["sh", "-c", script], stdin=subprocess.PIPE, stdout=subprocess.PIPE)
    with Recording("replaced", shell.pid) as recording:
        time.sleep(0.5)

        # No sample is to see the second program.
        recording.process.send_signal(signal.SIGSTOP)
        time.sleep(0.3)
        shell.stdin.close()
        line = shell.stdout.read().decode().strip()
        recording.process.send_signal(signal.SIGCONT)
        time.sleep(1)
        shell.wait()

    check(recording.note(line), " identified: ", ' probably running sh "sh -c read line')


test_programs_and_ancestry()
test_hostile_name()
test_line_at_the_end_of_a_life()
test_reused_number()
test_processes_that_end_while_they_are_read()
test_script_that_records_itself()
test_script_that_relaunches_itself()
test_exec_just_before_the_end()
