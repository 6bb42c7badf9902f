#!/usr/bin/env python3
"""Runs scripts against the simulated board, and runs whose output is lost."""
import os
import re
import select
import subprocess
import sys
import textwrap
import time
import unittest
from pathlib import Path

sys.dont_write_bytecode = True
from bench import EXAMPLES, Bench

BRING_UP = """\
set fpga control enable=0
set fpga control divider=0xa5 mode=1
# Let it settle.
wait 200
expect fpga control divider=0xa5 enable=1
write fpga key 1
"""


class Scripts(unittest.TestCase):
    def test_stops_at_a_wrong_value_and_names_the_last_write(self):
        bench = Bench()
        start = time.monotonic()
        code, output, errors = bench.run_script(BRING_UP)
        self.assertGreaterEqual(time.monotonic() - start, 0.2)
        self.assertEqual((code, bench.control(), bench.key()), (5, 0xA52, 0))
        count = lambda start: sum(line.startswith(start) for line in bench.commands)
        self.assertEqual([count("HELLO"), count("CAPTURE"), count("UPDATE DR")], [1, 10, 2])
        self.assertEqual(re.findall(r"(?m)^line (\d+): ", output), ["1", "2", "4", "5"])
        self.assertTrue(output.endswith("enable=1\n" + bench.run("read fpga control")[1]))
        self.assertEqual(
            errors,
            "scanchain: line 5: fpga.control.enable is 0x0, expected 0x1; "
            "the last write was on line 2\n",
        )

    def test_each_step_sends_and_prints_what_it_would_alone(self):
        script = BRING_UP.replace("enable=1", "enable=0")
        alone, output, commands = Bench(), "", []
        for number, line in enumerate(script.splitlines(), 1):
            if not line.startswith("#"):
                output += f"line {number}: {line}\n"
            if not line.startswith(("#", "wait")):
                alone.commands = []
                output += alone.run(line)[1]
                commands += alone.commands[2:]

        bench = Bench()
        self.assertEqual(bench.run_script(script), (0, output, ""))
        self.assertEqual((bench.commands[2:], bench.control(), bench.key()), (commands, 0xA52, 1))

    def test_each_nudge_starts_from_its_own_capture(self):
        bench, written = Bench(), []

        def answer(line):
            reply = bench.answer(line)
            if line == "UPDATE DR":
                written.append(bench.control())
            return reply

        script = (
            "set fpga control enable=0 divider+=0x10\n"
            "set fpga control divider+=0x10 mode-=0\n"
            "set fpga control divider-=3\n"
            "expect fpga control 0x2f4\n"
        )
        self.assertEqual(bench.run_script(script, answer)[::2], (0, ""))
        self.assertEqual(written, [0x224, 0x324, 0x2F4])

    def test_the_readmes_script_runs_as_shown(self):
        script = (EXAMPLES / "bring-up.steps").read_text()
        self.assertIn(textwrap.indent(script, "    "), (EXAMPLES.parent / "README.md").read_text())
        bench = Bench()
        self.assertEqual((bench.run_script(script)[::2], bench.control()), ((0, ""), 0xA53))

    def test_an_error_from_the_adapter_says_what_was_written(self):
        for command, nth, code, line, ending, control in [
            ("CAPTURE IR", 1, 3, 1, "no data register was written", 0x125),
            ("CAPTURE IR", 3, 6, 2, "the last write was on line 1", 0x124),
            ("UPDATE DR", 2, 4, 2, "the register may or may not have been written", 0x124),
        ]:
            bench = Bench()
            is_due = lambda: bench.commands.count(command) == nth
            answer = lambda sent: "ERROR no power\n" if is_due() else bench.answer(sent)
            reason = f'the adapter refused "{command}": no power'
            message = f"scanchain: line {line}: PORT: {reason}; {ending}\n"
            self.assertEqual(bench.run_script(BRING_UP, answer)[::2], (code, message))
            self.assertEqual((bench.commands[-1], bench.control()), (command, control))
            self.assertEqual(bench.commands.count(command), nth)

    def test_a_killed_run_shows_how_far_it_got_and_kept_its_port(self):
        bench, read = Bench(), Bench().run("read fpga control")[1]
        Path("up.steps").write_text("read fpga control\nwait 60000\nwrite fpga key 1\n")
        process = bench.start("run up.steps")
        deadline = time.monotonic() + 30
        while "line 2" not in Path("out").read_text() and time.monotonic() < deadline:
            bench.serve()

        # No other run can come between two steps.
        command = [os.environ["PROGRAM"], bench.chain, "write", "fpga", "key", "2"]
        rival = subprocess.run([*command, "--port", bench.path], capture_output=True, text=True)
        process.kill()
        process.communicate()
        self.assertEqual(
            Path("out").read_text(), f"line 1: read fpga control\n{read}line 2: wait 60000\n"
        )
        self.assertEqual((rival.returncode, bench.key()), (3, 0))
        self.assertIn("another program is using it", rival.stderr)

    def test_a_heading_is_out_before_its_step_sends_anything(self):
        bench = Bench()
        seen = []

        def answer(line):
            if line == "CAPTURE IR":
                seen.append(Path("out").read_text().splitlines()[-1])
            return bench.answer(line)

        self.assertEqual(bench.run_script("read cpu debug\nread fpga key", answer)[0], 0)
        self.assertEqual(seen, ["line 1: read cpu debug", "line 2: read fpga key"])


class LostOutput(unittest.TestCase):
    RESTART = "set fpga control enable=0\nwait 200\nset fpga control enable=1\n"
    LOST = 7, "scanchain: everything was done, but the output was lost\n"
    DIFFERS = 5, (
        "scanchain: line 4: fpga.control is 0x125, expected 0x000; the last write was on line 3\n"
    )

    def check_scripts(self, start):
        for last_line, result in [("", self.LOST), ("expect fpga control 0\n", self.DIFFERS)]:
            bench = Bench()
            Path("up.steps").write_text(self.RESTART + last_line)
            self.assertEqual(bench.finish(start(bench)), result)
            self.assertEqual((bench.commands.count("UPDATE DR"), bench.control()), (2, 0x125))

    def test_a_script_goes_on_when_its_pipe_is_closed(self):
        def start(bench):
            reader, writer = os.pipe()
            process = bench.start("run up.steps", writer)
            while not select.select([reader], [], [], 0)[0]:
                bench.serve()
            with open(reader) as pipe:
                self.assertEqual(pipe.readline(), "line 1: set fpga control enable=0\n")
            return process

        self.check_scripts(start)

    def test_a_script_goes_on_when_its_disk_is_full(self):
        self.check_scripts(lambda bench: bench.start("run up.steps", "/dev/full"))

    def test_a_nudge_on_a_full_disk_says_that_it_was_done(self):
        bench = Bench()
        process = bench.start("set fpga control divider+=1", "/dev/full")
        self.assertEqual((bench.finish(process), bench.control()), (self.LOST, 0x135))

    def test_the_exit_code_is_kept_when_its_message_is_lost_too(self):
        bench = Bench()
        Path("up.steps").write_text(self.RESTART)
        reader, writer = os.pipe()
        os.close(reader)
        command = [os.environ["PROGRAM"], bench.chain, "run", "up.steps", "--port", bench.path]
        process = subprocess.Popen(command, stdout=writer, stderr=writer)
        while process.poll() is None:
            bench.serve()
        self.assertEqual((process.returncode, bench.commands.count("UPDATE DR")), (7, 2))

    def test_a_dry_run_never_says_that_everything_was_done(self):
        bench = Bench()
        for arguments in ["write fpga key 1 --dry-run", "--help"]:
            self.assertEqual(bench.finish(bench.start(arguments, "/dev/full"))[0], 101)


unittest.main()
