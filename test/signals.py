#!/usr/bin/env python3
# Sends the built program one signal while it saves a job whose strips each take a long time.
import json, os, random, signal, subprocess, tempfile, time

with open("noise.pgm", "wb") as file:
    file.write(b"P5 2000 2000 255\n" + random.Random(1).randbytes(2000 * 2000))

SPECKLED = {
    "printer": {"dpi": 12800, "min_line": 0.05},
    "page": {"width": 1000, "height": 1000},
    "lines": {"pitch": 20, "swell": 9.9},
    "rosettes": [{"x": 500, "y": 500, "radius": 499}],
    "emblem": {"x": 0, "y": 0, "width": 1000, "height": 1000},
}

# That one's time goes on inking strokes. These spend theirs on keeping strokes out of text, and on
# filling frames.
CROWDED = {**SPECKLED, "text": [{"x": 990, "y": 990, "width": 1, "height": 1}] * 20_000}
FRAMED = {**SPECKLED, "text": [{"x": 11, "y": 11, "width": 978, "height": 1, "frame": 10}] * 1000}


def check_stop(design, name, stop, cores):
    """The run has to end soon and silently, and leave just the earlier file."""
    print(stop.name, name, "on", cores, "cores", flush=True)
    folder = tempfile.mkdtemp(dir=".")
    out = os.path.join(folder, name)
    with open(out, "w") as file:
        file.write("earlier")
    with open("design.json", "w") as file:
        json.dump(design, file)

    arguments = "A -d design.json -e noise.pgm --strip-rows 4096 -o".split()
    run = subprocess.Popen(
        [os.environ["PROGRAM"], *arguments, out],
        env={**os.environ, "STET_CORES": str(cores)},
        stderr=subprocess.PIPE,
        # Whatever started this script may have been ignoring the signal.
        preexec_fn=lambda: signal.signal(stop, signal.SIG_DFL),
    )
    try:
        while os.listdir(folder) == [name]:
            assert run.poll() is None, run.stderr.read()
            time.sleep(0.05)
        time.sleep(1)
        run.send_signal(stop)
        _, complaint = run.communicate(timeout=10)
    finally:
        run.kill()

    found = (run.returncode, complaint, os.listdir(folder))
    assert found == (-stop, b"", [name]), found
    with open(out) as file:
        assert file.read() == "earlier"


check_stop(SPECKLED, "job.pdf", signal.SIGTERM, cores=4)
check_stop(SPECKLED, "job.pbm", signal.SIGINT, cores=1)
check_stop(SPECKLED, "job.pdf", signal.SIGHUP, cores=2)
check_stop(CROWDED, "job.pbm", signal.SIGTERM, cores=1)
check_stop(FRAMED, "job.pdf", signal.SIGINT, cores=1)
