#!/usr/bin/env python3
"""Runs the built program against the simulated adapter, over a real pseudo-terminal."""
import fcntl
import os
import select
import struct
import subprocess
import sys
import unittest
from pathlib import Path

EXAMPLES = Path(__file__).resolve().parent.parent / "examples"
sys.dont_write_bytecode = True
sys.path.insert(0, str(EXAMPLES))
import simulator

TCGETS2 = 0x802C542A
KEY = 0xFEDCBA98_76543210_0F1E2D3C_4B5A6978


class Bench:
    """An adapter and its board. The line starts in a terminal's usual modes, with echo on."""

    def __init__(self, chips=None, chain=EXAMPLES / "board.chain"):
        self.adapter_end, self.device = os.openpty()
        self.path = os.ttyname(self.device)
        self.chips = chips or simulator.example_board()
        self.chain = chain
        self.unread = b""
        self.commands = []

    def key(self):
        return self.chips[2].registers[0x03][1]

    def baud(self):
        # The speed is set as a number and not as a constant, so only termios2 shows it.
        return struct.unpack("40xI", fcntl.ioctl(self.device, TCGETS2, bytes(44)))[0]

    def answer(self, command):
        return simulator.answer(self.chips, command) + "\r\n"

    def start(self, arguments):
        command = [os.environ["PROGRAM"], self.chain, *arguments.split(), "--port", self.path]
        with open("out", "w") as out:
            return subprocess.Popen(command, stdout=out, stderr=subprocess.PIPE, text=True)

    def run(self, arguments, answer=None):
        """Serves one run to its end, and returns its exit code, output and errors."""
        process = self.start(arguments)
        while process.poll() is None:
            if select.select([self.adapter_end], [], [], 0.02)[0]:
                self.unread += os.read(self.adapter_end, 4096)
            *lines, self.unread = self.unread.split(b"\n")
            for line in lines:
                self.commands.append(line.decode())
                os.write(self.adapter_end, (answer or self.answer)(line.decode()).encode("latin-1"))
        errors = process.communicate()[1].replace(self.path, "PORT")
        return process.returncode, Path("out").read_text(), errors


class SerialLine(unittest.TestCase):
    def test_a_write_reads_back(self):
        bench = Bench()
        self.assertEqual(bench.run(f"write fpga key {KEY:#x}")[::2], (0, ""))
        self.assertEqual(bench.key(), KEY)
        self.assertEqual(
            bench.run("read fpga key")[1].splitlines()[-1], f"fpga.key = {KEY:#x}"
        )
        self.assertEqual(bench.key(), KEY)
        self.assertEqual(bench.commands.count("UPDATE DR"), 1)

    def test_sends_the_documented_lines(self):
        bench = Bench()
        bench.run("write fpga control 0xa53 --baud 9600")
        self.assertEqual(bench.commands[0], "!")
        self.assertRegex(bench.commands[1], "^HELLO [0-9a-f]{16}$")
        self.assertEqual(bench.commands[2:], [
            "CAPTURE IR", "SHIFT 0111111010000", "UPDATE IR",
            "CAPTURE DR", f"SHIFT {'0' * 33}110010100101", "UPDATE DR",
        ])
        self.assertEqual(bench.baud(), 9600)

    def test_a_dry_run_and_a_refusal_send_nothing(self):
        bench = Bench()
        self.assertEqual(bench.run("write fpga key 1 --dry-run")[0], 0)
        self.assertEqual(bench.run(f"write fpga key {1 << 128}")[0], 2)
        self.assertEqual(select.select([bench.adapter_end], [], [], 0)[0], [])
        self.assertEqual((bench.commands, bench.unread), ([], b""))

    def test_a_wrong_id_exits_with_1(self):
        bench = Bench()
        bench.chips[0].registers[0xE][1] ^= 2
        code, output, errors = bench.run("write fpga key 1")
        self.assertEqual((code, bench.key()), (1, 0))
        self.assertIn("WRONG ID", output)
        self.assertIn("no data register was written", errors)

    def test_refuses_what_is_not_a_serial_device(self):
        bench = Bench()
        Path("notes").write_text("keep")
        for bench.path, reason in [
            ("notes", "it isn't a serial device"),
            ("missing", "no such file or folder"),
        ]:
            message = f"scanchain: PORT: {reason}; no data register was written\n"
            self.assertEqual(bench.run("write fpga key 1"), (3, "", message))
        self.assertEqual(Path("notes").read_text(), "keep")
        self.assertFalse(Path("missing").exists())


unittest.main()
