#!/usr/bin/env python3
"""Tries the serial line to the simulated adapter, with damaged, late and leftover lines."""
import copy
import os
import re
import select
import subprocess
import sys
import termios
import time
import tty
import unittest
from pathlib import Path

sys.dont_write_bytecode = True
from bench import KEY, Bench, simulator

# How many lines a write of fpga.key sends. The last is its update, after its last shift.
KEY_LINES = 32


def shifts_for(frame):
    """The lines that PROTOCOL.md gives for a frame's test bits, and then for its own."""
    test_bits = "00000101101110010110100111010011" + "0" * (len(frame) + 128)
    return [f"SHIFT {piece}" for bits in [test_bits, frame] for piece in re.findall(".{1,64}", bits)]


def mistakable_for(line):
    """The other commands of a scan that this one becomes if a byte of it is changed or lost."""
    damaged = {
        line[:at] + other + line[at + 1:]
        for at in range(len(line))
        for other in ["", *map(chr, range(256))]
    }
    is_command = re.compile(r"(CAPTURE|UPDATE) (IR|DR)|SHIFT [01]+").fullmatch
    return sorted(filter(is_command, damaged - {line}))


class Protocol(unittest.TestCase):
    def test_sends_the_documented_lines(self):
        bench = Bench()
        bench.run("write fpga control 0xa53 --baud 9600")
        self.assertEqual(bench.commands[0], "!")
        self.assertRegex(bench.commands[1], "^HELLO [0-9a-f]{16}$")
        self.assertEqual(bench.commands[2:], [
            "CAPTURE IR", *shifts_for("0111111100100"), "UPDATE IR",
            "CAPTURE DR", *shifts_for("0" * 65),
            "CAPTURE IR", *shifts_for("0111111010000"), "UPDATE IR",
            "CAPTURE DR", *shifts_for("0" * 33 + "110010100101"), "UPDATE DR",
        ])
        self.assertEqual(bench.baud(), 9600)

    def test_sets_the_documented_modes_whatever_the_line_had(self):
        # A pseudo-terminal always has 8 bits and no parity, so serial_adapter.tests tries those.
        framing = termios.CSTOPB | termios.CRTSCTS | termios.CLOCAL
        for found in [0, framing]:
            bench = Bench()
            modes = termios.tcgetattr(bench.device)
            modes[0] |= termios.IXON | termios.IXOFF | termios.ISTRIP
            modes[2] = modes[2] & ~framing | found
            termios.tcsetattr(bench.device, termios.TCSANOW, modes)
            seen = set()

            def answer(line):
                incoming, outgoing, control, local = termios.tcgetattr(bench.device)[:4]
                seen.add((incoming, outgoing, control & framing, local, bench.baud()))
                return bench.answer(line)

            self.assertEqual(bench.run("read cpu idcode", answer)[0], 0)
            self.assertEqual(seen, {(0, 0, termios.CLOCAL, 0, 115200)})

    def test_a_reply_may_end_with_lf_alone(self):
        bench = Bench()
        answer = lambda line: bench.answer(line).replace("\r", "")
        self.assertEqual(bench.run(f"write fpga key {KEY}", answer)[::2], (0, ""))
        self.assertEqual(bench.key(), KEY)

    def test_a_reply_may_have_1024_bytes_with_its_ending(self):
        for ending in ["\n", "\r\n"]:
            longest = "ERROR ".ljust(1024 - len(ending), "x")
            for reply, message in [(longest, 'refused "CAPTURE IR"'), (longest + "x", "too long")]:
                bench = Bench()
                answer = lambda line: reply + ending if line == "CAPTURE IR" else bench.answer(line)
                code, _, errors = bench.run("read cpu idcode", answer)
                self.assertEqual(code, 3)
                self.assertIn(message, errors)

    def test_refuses_what_is_not_a_serial_device(self):
        bench = Bench()
        Path("notes").write_text("keep")
        for bench.path, reason in [
            ("notes", "it isn't a serial device"),
            ("missing", "no such file or folder"),
        ]:
            message = f"scanchain: PORT: {reason}; no data register was written\n"
            self.assertEqual(bench.run("write fpga key 1"), (3, "", message))
        self.assertEqual(Path("notes").read_text(), "keep")
        self.assertFalse(Path("missing").exists())


class DamagedLines(unittest.TestCase):
    def test_a_wrong_reply_ends_the_run(self):
        replies = {
            "ERROR no power\n": 'the adapter refused "{}": no power',
            "OK\x1b\xff\n": 'the adapter answered "{}" with "OK',
            "x" * 2000 + "\n": 'reply to "{}" is too long',
        }
        # The first two lines are the greeting.
        for position in range(3, KEY_LINES + 1):
            for reply, message in replies.items():
                bench = Bench()
                answer = lambda line: reply if len(bench.commands) == position else bench.answer(line)
                code, output, errors = bench.run(f"write fpga key {KEY}", answer)
                self.assertEqual((code, output), (4 if position == KEY_LINES else 3, ""))
                self.assertEqual((len(bench.commands), bench.key()), (position, 0))
                self.assertIn(message.format(bench.commands[-1]), errors)
                self.assertNotIn("\x1b", errors)

    def test_a_bit_that_is_lost_or_flipped_on_the_way_stops_a_write(self):
        for damage in [lambda line: line[:-1], lambda line: line[:-1] + "0"]:
            bench = Bench()
            is_last_shift = lambda: len(bench.commands) == KEY_LINES - 1
            answer = lambda line: bench.answer(damage(line) if is_last_shift() else line)
            self.assertEqual(bench.run(f"write fpga key {KEY}", answer)[0], 3)
            self.assertEqual(bench.key(), 0)

    def test_an_instruction_update_that_arrives_as_a_data_update_writes_nothing(self):
        bench = Bench()
        bench.run("write fpga control 0xa53")
        answer = lambda line: bench.answer(line.replace("UPDATE IR", "UPDATE DR"))
        self.assertEqual((bench.run("read fpga control", answer)[0], bench.control()), (3, 0xA53))

    def test_whichever_command_is_mistaken_for_another_no_register_changes(self):
        for request in ["read fpga control", "write fpga control 0x5ac"]:
            bench = Bench()
            bench.run(request)
            for position, sent in enumerate(bench.commands[2:], 3):
                for arrived in mistakable_for(sent):
                    with self.subTest(request=request, position=position, arrived=arrived):
                        # A register is selected that a stray update would overwrite.
                        bench.select("fpga.control")
                        bench.load("fpga.control", 0xA53)
                        bench.commands = []
                        at_first = copy.deepcopy([chip.registers for chip in bench.chips])
                        is_damaged = lambda: len(bench.commands) == position
                        answer = lambda line: bench.answer(arrived if is_damaged() else line)
                        code = bench.run(request, answer)[0]
                        self.assertEqual(code, 4 if sent == "UPDATE DR" else 3)
                        self.assertEqual([chip.registers for chip in bench.chips], at_first)


class MissingReplies(unittest.TestCase):
    def test_a_slow_adapter_has_time_for_both_lines_of_the_greeting(self):
        bench = Bench()

        def answer(line):
            if len(bench.commands) <= 2:
                time.sleep(2.6)
            return bench.answer(line)

        self.assertEqual(bench.run(f"write fpga key {KEY}", answer)[::2], (0, ""))

    def test_a_silent_adapter_times_out(self):
        bench = Bench()
        is_last_shift = lambda: len(bench.commands) == KEY_LINES - 1
        answer = lambda line: "OK SHIFT 1" if is_last_shift() else bench.answer(line)
        message = "scanchain: PORT: the adapter didn't answer in time; no data register was written\n"
        self.assertEqual(bench.run(f"write fpga key {KEY}", answer), (3, "", message))
        self.assertNotIn("UPDATE DR", bench.commands)

    def test_a_device_that_only_babbles_times_out(self):
        bench = Bench()
        tty.setraw(bench.device)
        with subprocess.Popen(["timeout", "60", "yes"], stdout=bench.adapter_end) as babbler:
            code, _, errors = bench.run("read cpu idcode", lambda line: "")
            self.assertIsNone(babbler.poll())
            babbler.terminate()
        self.assertEqual(code, 3)
        self.assertIn("didn't answer in time", errors)

    def test_an_adapter_that_is_unplugged(self):
        bench = Bench()
        process = bench.start("read cpu idcode")
        select.select([bench.adapter_end], [], [], 10)
        os.close(bench.adapter_end)
        self.assertIn("the adapter was disconnected", process.communicate()[1])
        self.assertEqual(process.returncode, 3)


class OtherRuns(unittest.TestCase):
    def test_leftovers_of_an_earlier_run_are_ignored(self):
        bench = Bench()
        tty.setraw(bench.device)
        os.write(bench.adapter_end, b"OK HELLO 00\nOK CAPTURE IR\n" + b"\xff" * 2000 + b"\nOK SHI")
        bench.unread = b"UPDATE DR"
        self.assertEqual(bench.run(f"write fpga key {KEY}")[::2], (0, ""))
        self.assertEqual((bench.commands[0], bench.key()), ("UPDATE DR!", KEY))

    def test_an_earlier_runs_replies_cannot_pass_for_this_ones(self):
        bench = Bench()
        replies = []

        def answer(line):
            replies.append(bench.answer(line))
            return replies[-1]

        self.assertEqual(bench.run(f"write fpga key {KEY}", answer)[0], 0)

        # The same write goes to a board with a wrong id, and all of those replies are still unread.
        bench.chips[:] = simulator.example_board()
        bench.load("cpu.idcode", bench.held("cpu.idcode") ^ 2)
        os.write(bench.adapter_end, "".join(replies).encode())
        self.assertEqual((bench.run(f"write fpga key {KEY}")[0], bench.key()), (1, 0))

    def test_each_run_has_its_own_token(self):
        bench = Bench()
        for _ in range(20):
            self.assertEqual(bench.run("read cpu idcode")[0], 0)
        self.assertEqual(len({line for line in bench.commands if line.startswith("HELLO")}), 20)

    def test_a_second_run_cannot_cut_into_a_frame(self):
        bench = Bench()
        rivals = []

        def answer(line):
            rival = bench.start("write fpga key 1")
            rivals.append(("another program is using it" in rival.communicate()[1], rival.returncode))
            return bench.answer(line)

        self.assertEqual(bench.run(f"write fpga key {KEY}", answer)[::2], (0, ""))
        self.assertEqual((rivals, bench.key()), ([(True, 3)] * KEY_LINES, KEY))


unittest.main()
