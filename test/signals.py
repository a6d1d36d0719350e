#!/usr/bin/env python3
# Sends the built program one signal, wherever a job can be slow or stuck. It has to end soon and
# silently, and a save has to leave just the earlier file.
import json, os, random, signal, subprocess, tempfile, time

EXAMPLES = os.path.join(os.path.dirname(__file__), "..", "examples")

with open("noise.pgm", "wb") as file:
    file.write(b"P5 2000 2000 255\n" + random.Random(1).randbytes(2000 * 2000))

SPECKLED = {
    "printer": {"dpi": 12800, "min_line": 0.05},
    "page": {"width": 1000, "height": 1000},
    "lines": {"pitch": 20, "swell": 9.9},
    "rosettes": [{"x": 500, "y": 500, "radius": 499}],
    "emblem": {"x": 0, "y": 0, "width": 1000, "height": 1000},
}

# That one's time goes on inking strokes. These spend theirs on keeping strokes out of text, and on
# filling frames.
CROWDED = {**SPECKLED, "text": [{"x": 990, "y": 990, "width": 1, "height": 1}] * 20_000}
FRAMED = {**SPECKLED, "text": [{"x": 11, "y": 11, "width": 978, "height": 1, "frame": 10}] * 1000}

# This one's plate takes many seconds on one core, and its page is 50 MB.
FINE = {
    "edition": 2,
    "printer": {"dpi": 1270, "min_line": 0.02},
    "page": {"width": 400, "height": 400},
    "lines": {"pitch": 0.2, "hairline": 0.02, "gap": 0.02},
    "rosettes": [{"x": 200, "y": 200, "radius": 195}],
}


def check_stop(arguments, stop, cores, wait):
    """Sends the signal once `wait(run)` has returned."""
    print(stop.name, "on", cores, "cores:", *arguments, flush=True)
    run = subprocess.Popen(
        [os.environ["PROGRAM"], *arguments],
        env={**os.environ, "STET_CORES": str(cores)},
        stderr=subprocess.PIPE,
        # Whatever started this script may have been ignoring the signal.
        preexec_fn=lambda: signal.signal(stop, signal.SIG_DFL),
    )
    try:
        wait(run)
        run.send_signal(stop)
        _, complaint = run.communicate(timeout=10)
    finally:
        run.kill()

    assert (run.returncode, complaint) == (-stop, b""), (run.returncode, complaint)


def check_save(design, arguments, name, stop, cores, after_bytes, delay):
    """Sends the signal `delay` seconds after the hidden file has that many bytes."""
    folder = tempfile.mkdtemp(dir=".")
    out = os.path.join(folder, name)
    with open(out, "w") as file:
        file.write("earlier")
    with open("design.json", "w") as file:
        json.dump(design, file)

    def wait(run):
        while not any(f.name != name and f.stat().st_size >= after_bytes for f in os.scandir(folder)):
            assert run.poll() is None, run.stderr.read()
            time.sleep(0.05)
        time.sleep(delay)

    check_stop([*arguments.split(), "-d", "design.json", "-o", out], stop, cores, wait)
    assert os.listdir(folder) == [name], os.listdir(folder)
    with open(out) as file:
        assert file.read() == "earlier"


def check_slow_strip(design, name, stop, cores):
    check_save(design, "A -e noise.pgm --strip-rows 4096", name, stop, cores, after_bytes=0, delay=1)


def check_second_plate():
    with open("many.txt", "w") as file:
        file.writelines(f"{n}\n" for n in range(1, 1001))

    arguments = "--register many.txt"
    check_save(FINE, arguments, "job.pbm", signal.SIGTERM, cores=1, after_bytes=49_000_000, delay=0.2)


def check_unread_pipe():
    os.mkfifo("stuck")
    pipe = os.open("stuck", os.O_RDWR)

    def wait(_):
        os.read(pipe, 100)
        time.sleep(0.2)

    inputs = ["-d", f"{EXAMPLES}/certificate.json", "-e", f"{EXAMPLES}/shield.pgm"]
    check_stop(["LIC-2027-0042", *inputs, "-o", "stuck"], signal.SIGTERM, cores=4, wait=wait)


check_slow_strip(SPECKLED, "job.pdf", signal.SIGTERM, cores=4)
check_slow_strip(SPECKLED, "job.pbm", signal.SIGINT, cores=1)
check_slow_strip(SPECKLED, "job.pdf", signal.SIGHUP, cores=2)
check_slow_strip(CROWDED, "job.pbm", signal.SIGTERM, cores=1)
check_slow_strip(FRAMED, "job.pdf", signal.SIGINT, cores=1)
check_second_plate()
check_unread_pipe()
