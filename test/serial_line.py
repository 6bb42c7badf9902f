#!/usr/bin/env python3
"""Runs the built program against the simulated adapter, over a real pseudo-terminal."""
import copy
import os
import re
import select
import subprocess
import sys
import termios
import textwrap
import time
import tty
import unittest
from pathlib import Path

sys.dont_write_bytecode = True
from bench import EXAMPLES, KEY, READ_PULSES, Bench, simulator

# How many lines a write of fpga.key sends. The last is its update, after its last shift.
KEY_LINES = 32

BRING_UP = """\
set fpga control enable=0
set fpga control divider=0xa5 mode=1
# Let it settle.
wait 200
expect fpga control divider=0xa5 enable=1
write fpga key 1
"""


def with_usercode(held):
    """A bench whose fpga has a second id, which is described as 0x1234."""
    described = (EXAMPLES / "board.chain").read_text()
    Path("user.chain").write_text(described + "register usercode length 16 opcode 0x08\nid 0x1234\n")
    bench = Bench(chain="user.chain")
    bench.chips[2].registers[0x08] = [16, held]
    return bench


def shifts_for(frame):
    """The lines that PROTOCOL.md gives for a frame's test bits, and then for its own."""
    test_bits = "00000101101110010110100111010011" + "0" * (len(frame) + 128)
    return [f"SHIFT {piece}" for bits in [test_bits, frame] for piece in re.findall(".{1,64}", bits)]


def stopped(reason):
    """What a run gives when a path isn't as long as its frame."""
    return 1, "", f"scanchain: {reason}; no data register was written\n"


def mistakable_for(line):
    """The other commands of a scan that this one becomes if a byte of it is changed or lost."""
    damaged = {
        line[:at] + other + line[at + 1:]
        for at in range(len(line))
        for other in ["", *map(chr, range(256))]
    }
    is_command = re.compile(r"(CAPTURE|UPDATE) (IR|DR)|SHIFT [01]+").fullmatch
    return sorted(filter(is_command, damaged - {line}))


class SerialLine(unittest.TestCase):
    def test_a_write_reads_back(self):
        bench = Bench()
        self.assertEqual(bench.run(f"write fpga key {KEY:#x}")[::2], (0, ""))
        self.assertEqual(bench.key(), KEY)
        self.assertEqual(
            bench.run("read fpga key")[1].splitlines()[-1], f"fpga.key = {KEY:#x}"
        )
        self.assertEqual(bench.key(), KEY)
        self.assertEqual(bench.commands.count("UPDATE DR"), 1)

    def test_sends_the_documented_lines(self):
        bench = Bench()
        bench.run("write fpga control 0xa53 --baud 9600")
        self.assertEqual(bench.commands[0], "!")
        self.assertRegex(bench.commands[1], "^HELLO [0-9a-f]{16}$")
        self.assertEqual(bench.commands[2:], [
            "CAPTURE IR", *shifts_for("0111111100100"), "UPDATE IR",
            "CAPTURE DR", *shifts_for("0" * 65),
            "CAPTURE IR", *shifts_for("0111111010000"), "UPDATE IR",
            "CAPTURE DR", *shifts_for("0" * 33 + "110010100101"), "UPDATE DR",
        ])
        self.assertEqual(bench.baud(), 9600)

    def test_sets_the_documented_modes_whatever_the_line_had(self):
        # A pseudo-terminal always has 8 bits and no parity, so serial_adapter.tests tries those.
        framing = termios.CSTOPB | termios.CRTSCTS | termios.CLOCAL
        for found in [0, framing]:
            bench = Bench()
            modes = termios.tcgetattr(bench.device)
            modes[0] |= termios.IXON | termios.IXOFF | termios.ISTRIP
            modes[2] = modes[2] & ~framing | found
            termios.tcsetattr(bench.device, termios.TCSANOW, modes)
            seen = set()

            def answer(line):
                incoming, outgoing, control, local = termios.tcgetattr(bench.device)[:4]
                seen.add((incoming, outgoing, control & framing, local, bench.baud()))
                return bench.answer(line)

            self.assertEqual(bench.run("read cpu idcode", answer)[0], 0)
            self.assertEqual(seen, {(0, 0, termios.CLOCAL, 0, 115200)})

    def test_a_reply_may_end_with_lf_alone(self):
        bench = Bench()
        answer = lambda line: bench.answer(line).replace("\r", "")
        self.assertEqual(bench.run(f"write fpga key {KEY}", answer)[::2], (0, ""))
        self.assertEqual(bench.key(), KEY)

    def test_a_reply_may_have_1024_bytes_with_its_ending(self):
        for ending in ["\n", "\r\n"]:
            longest = "ERROR ".ljust(1024 - len(ending), "x")
            for reply, message in [(longest, 'refused "CAPTURE IR"'), (longest + "x", "too long")]:
                bench = Bench()
                answer = lambda line: reply + ending if line == "CAPTURE IR" else bench.answer(line)
                code, _, errors = bench.run("read cpu idcode", answer)
                self.assertEqual(code, 3)
                self.assertIn(message, errors)

    def test_a_dry_run_and_a_refusal_send_nothing(self):
        bench = Bench()
        self.assertEqual(bench.run("write fpga key 1 --dry-run")[0], 0)
        self.assertEqual(bench.run(f"write fpga key {1 << 128}")[0], 2)
        self.assertEqual(select.select([bench.adapter_end], [], [], 0)[0], [])
        self.assertEqual((bench.commands, bench.unread), ([], b""))

    def test_a_wrong_id_exits_with_1(self):
        bench = Bench()
        bench.chips[0].registers[0xE][1] ^= 2
        code, output, errors = bench.run("write fpga key 1")
        self.assertEqual((code, bench.key()), (1, 0))
        self.assertIn("WRONG ID", output)
        self.assertIn("no data register was written", errors)

    def test_the_wrong_chip_is_not_written(self):
        bench = Bench()
        bench.chips[2].registers[0x09][1] = 0x13631093
        result = bench.run("write fpga control 0xa53")
        self.assertEqual((result[0], bench.control()), (1, 0x125))
        self.assertEqual(bench.pulses(), READ_PULSES)
        self.assertEqual(result, bench.run("read fpga idcode"))
        self.assertEqual(
            result[1].splitlines()[-1], "fpga.idcode = 0x13631093 (WRONG ID, expected 0x0362d093)"
        )
        self.assertEqual(bench.run("read fpga control")[0], 0)

    def test_the_right_chip_is_written_after_its_id_is_read(self):
        bench = Bench()
        code, output, _ = bench.run("write fpga control 0xa53")
        self.assertEqual((code, bench.control()), (0, 0xA53))
        self.assertEqual(bench.pulses(), READ_PULSES * 2 + ["UPDATE DR"])
        self.assertIn("fpga.control was 0x125\n", output)
        self.assertNotIn("fpga.idcode", output)

    def test_a_chip_whose_second_id_is_wrong_is_not_written(self):
        read = with_usercode(0x9999).run("read fpga usercode")
        self.assertTrue(read[1].endswith("fpga.usercode = 0x9999 (WRONG ID, expected 0x1234)\n"))
        for request in ["write fpga control 0xa53", "set fpga control enable=0"]:
            bench = with_usercode(0x9999)
            self.assertEqual(bench.run(request), (1, *read[1:]))
            self.assertEqual((bench.pulses(), bench.control()), (READ_PULSES * 2, 0x125))

    def test_an_expect_does_not_read_a_second_id(self):
        bench = with_usercode(0x9999)
        self.assertEqual((bench.run("expect fpga control 0x125")[0], bench.pulses()), (0, READ_PULSES))

    def test_a_write_stops_at_the_first_id_that_is_wrong(self):
        bench = with_usercode(0x9999)
        bench.chips[2].registers[0x09][1] = 0x13631093
        result = bench.run("write fpga control 0xa53")
        self.assertEqual((result[0], bench.pulses()), (1, READ_PULSES))
        self.assertEqual(result, bench.run("read fpga idcode"))

    def test_a_chip_is_written_after_both_of_its_ids_are_read(self):
        bench = with_usercode(0x1234)
        result = bench.run("write fpga control 0xa53")
        self.assertEqual((result[0], bench.control()), (0, 0xA53))
        self.assertEqual(bench.pulses(), READ_PULSES * 3 + ["UPDATE DR"])
        self.assertEqual(result, Bench().run("write fpga control 0xa53"))

    def test_an_expect_sends_and_prints_what_a_read_does(self):
        reader = Bench()
        output = reader.run("read fpga control")[1]
        differs = "scanchain: fpga.control.mode is 0x2, expected 0x3; no data register was written\n"
        for values, code, errors in [("0x125", 0, ""), ("mode=2", 0, ""), ("mode=3", 1, differs)]:
            bench = Bench()
            self.assertEqual(bench.run(f"expect fpga control {values}"), (code, output, errors))
            self.assertEqual(bench.commands[2:], reader.commands[2:])

    def test_a_set_sends_and_prints_what_a_write_of_its_result_does(self):
        bench, writer = Bench(), Bench()
        result = bench.run("set fpga control mode=7 enable=0")
        self.assertEqual((result[0], bench.control()), (0, 0x12E))
        self.assertEqual(result, writer.run("write fpga control 0x12e"))
        self.assertEqual(bench.commands[2:], writer.commands[2:])
        self.assertEqual(bench.pulses(), READ_PULSES * 2 + ["UPDATE DR"])

        output = bench.run("read fpga control")[1]
        self.assertEqual(bench.run("expect fpga control divider=18 mode=7"), (0, output, ""))
        message = "scanchain: fpga.control is 0x12e, expected 0x125; no data register was written\n"
        self.assertEqual(bench.run("expect fpga control 0x125"), (1, output, message))
        self.assertEqual(bench.commands.count("UPDATE DR"), 1)

    def test_a_nudge_sends_and_prints_what_a_write_of_its_result_does(self):
        bench, writer = Bench(), Bench()
        result = bench.run("set fpga control divider+=3 mode-=1")
        self.assertEqual((result[0], bench.control()), (0, 0x153))
        self.assertEqual(result, writer.run("write fpga control 0x153"))
        self.assertEqual(bench.commands[2:], writer.commands[2:])
        self.assertEqual(bench.pulses(), READ_PULSES * 2 + ["UPDATE DR"])

    def test_a_nudge_that_does_not_fit_writes_nothing(self):
        bench = Bench()
        output = bench.run("read fpga control")[1].replace("control =", "control was")
        reason = "fpga.control.mode is 0x2, so subtracting 0x3 would take it below 0"
        self.assertEqual(
            bench.run("set fpga control divider+=3 mode-=3"),
            (1, output, f"scanchain: {reason}; no data register was written\n"),
        )
        self.assertEqual((bench.control(), bench.pulses()[-1]), (0x125, "CAPTURE DR"))

    def test_the_wrong_chip_is_not_set(self):
        bench = Bench()
        bench.chips[2].registers[0x09][1] = 0x13631093
        self.assertEqual(bench.run("set fpga control mode=7 enable=0")[0], 1)
        self.assertEqual((bench.control(), bench.pulses()[-1]), (0x125, "CAPTURE DR"))

    def test_a_register_of_another_length_is_neither_written_nor_read(self):
        for length, held, found in [
            (8, 0x25, 41), (16, 0x125, 49),
            (140, 0, 173), (140, (1 << 140) - 1, 173), (140, KEY << 12 | 0x125, 173),
        ]:
            for request in ["write fpga control 0xa53", "read fpga control"]:
                bench = Bench()
                bench.chips[2].registers[0x02] = [length, held]
                reason = f"the data path has {found} bits, but the description gives 45"
                self.assertEqual(bench.run(request), stopped(reason))
                self.assertEqual((bench.control(), bench.pulses()[-1]), (held, "CAPTURE DR"))

    def test_an_instruction_register_of_another_length_gets_no_update(self):
        described = (EXAMPLES / "board.chain").read_text()
        Path("other.chain").write_text(described.replace("flash ir 3", "flash ir 4"))
        bench = Bench(chain="other.chain")
        reason = "the instruction path has 13 bits, but the description gives 14"
        self.assertEqual(bench.run("read cpu idcode"), stopped(reason))
        self.assertEqual(bench.pulses(), ["CAPTURE IR"])

    def test_a_stuck_line_gets_no_update(self):
        Path("one.chain").write_text("device dac ir 4\nregister level length 12 opcode 2\n")
        for level in "01":
            for bench, request in [
                (Bench(), "read cpu idcode"),
                (Bench(chain="one.chain"), "read dac level"),
                (Bench(chain="one.chain"), "write dac level 0xa53"),
            ]:
                def answer(line):
                    if not line.startswith("SHIFT "):
                        return bench.answer(line)
                    return f"OK {line} {level * len(line.split()[1])}\n"

                reason = "no test bits came back through the instruction path"
                self.assertEqual(bench.run(request, answer), stopped(reason))
                self.assertEqual(bench.pulses(), ["CAPTURE IR"])

    def test_refuses_what_is_not_a_serial_device(self):
        bench = Bench()
        Path("notes").write_text("keep")
        for bench.path, reason in [
            ("notes", "it isn't a serial device"),
            ("missing", "no such file or folder"),
        ]:
            message = f"scanchain: PORT: {reason}; no data register was written\n"
            self.assertEqual(bench.run("write fpga key 1"), (3, "", message))
        self.assertEqual(Path("notes").read_text(), "keep")
        self.assertFalse(Path("missing").exists())

    def test_a_wrong_reply_ends_the_run(self):
        replies = {
            "ERROR no power\n": 'the adapter refused "{}": no power',
            "OK\x1b\xff\n": 'the adapter answered "{}" with "OK',
            "x" * 2000 + "\n": 'reply to "{}" is too long',
        }
        # The first two lines are the greeting.
        for position in range(3, KEY_LINES + 1):
            for reply, message in replies.items():
                bench = Bench()
                answer = lambda line: reply if len(bench.commands) == position else bench.answer(line)
                code, output, errors = bench.run(f"write fpga key {KEY}", answer)
                self.assertEqual((code, output), (4 if position == KEY_LINES else 3, ""))
                self.assertEqual((len(bench.commands), bench.key()), (position, 0))
                self.assertIn(message.format(bench.commands[-1]), errors)
                self.assertNotIn("\x1b", errors)

    def test_a_bit_that_is_lost_or_flipped_on_the_way_stops_a_write(self):
        for damage in [lambda line: line[:-1], lambda line: line[:-1] + "0"]:
            bench = Bench()
            is_last_shift = lambda: len(bench.commands) == KEY_LINES - 1
            answer = lambda line: bench.answer(damage(line) if is_last_shift() else line)
            self.assertEqual(bench.run(f"write fpga key {KEY}", answer)[0], 3)
            self.assertEqual(bench.key(), 0)

    def test_an_instruction_update_that_arrives_as_a_data_update_writes_nothing(self):
        bench = Bench()
        bench.run("write fpga control 0xa53")
        answer = lambda line: bench.answer(line.replace("UPDATE IR", "UPDATE DR"))
        self.assertEqual((bench.run("read fpga control", answer)[0], bench.control()), (3, 0xA53))

    def test_whichever_command_is_mistaken_for_another_no_register_changes(self):
        for request in ["read fpga control", "write fpga control 0x5ac"]:
            bench = Bench()
            bench.run(request)
            for position, sent in enumerate(bench.commands[2:], 3):
                for arrived in mistakable_for(sent):
                    with self.subTest(request=request, position=position, arrived=arrived):
                        # A register is selected that a stray update would overwrite.
                        bench.chips[2].instruction = 0x02
                        bench.chips[2].registers[0x02][1] = 0xA53
                        bench.commands = []
                        at_first = copy.deepcopy([chip.registers for chip in bench.chips])
                        is_damaged = lambda: len(bench.commands) == position
                        answer = lambda line: bench.answer(arrived if is_damaged() else line)
                        code = bench.run(request, answer)[0]
                        self.assertEqual(code, 4 if sent == "UPDATE DR" else 3)
                        self.assertEqual([chip.registers for chip in bench.chips], at_first)

    def test_a_slow_adapter_has_time_for_both_lines_of_the_greeting(self):
        bench = Bench()

        def answer(line):
            if len(bench.commands) <= 2:
                time.sleep(2.6)
            return bench.answer(line)

        self.assertEqual(bench.run(f"write fpga key {KEY}", answer)[::2], (0, ""))

    def test_a_silent_adapter_times_out(self):
        bench = Bench()
        is_last_shift = lambda: len(bench.commands) == KEY_LINES - 1
        answer = lambda line: "OK SHIFT 1" if is_last_shift() else bench.answer(line)
        message = "scanchain: PORT: the adapter didn't answer in time; no data register was written\n"
        self.assertEqual(bench.run(f"write fpga key {KEY}", answer), (3, "", message))
        self.assertNotIn("UPDATE DR", bench.commands)

    def test_a_device_that_only_babbles_times_out(self):
        bench = Bench()
        tty.setraw(bench.device)
        with subprocess.Popen(["timeout", "60", "yes"], stdout=bench.adapter_end) as babbler:
            code, _, errors = bench.run("read cpu idcode", lambda line: "")
            self.assertIsNone(babbler.poll())
            babbler.terminate()
        self.assertEqual(code, 3)
        self.assertIn("didn't answer in time", errors)

    def test_an_adapter_that_is_unplugged(self):
        bench = Bench()
        process = bench.start("read cpu idcode")
        select.select([bench.adapter_end], [], [], 10)
        os.close(bench.adapter_end)
        self.assertIn("the adapter was disconnected", process.communicate()[1])
        self.assertEqual(process.returncode, 3)

    def test_leftovers_of_an_earlier_run_are_ignored(self):
        bench = Bench()
        tty.setraw(bench.device)
        os.write(bench.adapter_end, b"OK HELLO 00\nOK CAPTURE IR\n" + b"\xff" * 2000 + b"\nOK SHI")
        bench.unread = b"UPDATE DR"
        self.assertEqual(bench.run(f"write fpga key {KEY}")[::2], (0, ""))
        self.assertEqual((bench.commands[0], bench.key()), ("UPDATE DR!", KEY))

    def test_an_earlier_runs_replies_cannot_pass_for_this_ones(self):
        bench = Bench()
        replies = []

        def answer(line):
            replies.append(bench.answer(line))
            return replies[-1]

        self.assertEqual(bench.run(f"write fpga key {KEY}", answer)[0], 0)

        # The same write goes to a board with a wrong id, and all of those replies are still unread.
        bench.chips[:] = simulator.example_board()
        bench.chips[0].registers[0xE][1] ^= 2
        os.write(bench.adapter_end, "".join(replies).encode())
        self.assertEqual((bench.run(f"write fpga key {KEY}")[0], bench.key()), (1, 0))

    def test_each_run_has_its_own_token(self):
        bench = Bench()
        for _ in range(20):
            self.assertEqual(bench.run("read cpu idcode")[0], 0)
        self.assertEqual(len({line for line in bench.commands if line.startswith("HELLO")}), 20)

    def test_a_second_run_cannot_cut_into_a_frame(self):
        bench = Bench()
        rivals = []

        def answer(line):
            rival = bench.start("write fpga key 1")
            rivals.append(("another program is using it" in rival.communicate()[1], rival.returncode))
            return bench.answer(line)

        self.assertEqual(bench.run(f"write fpga key {KEY}", answer)[::2], (0, ""))
        self.assertEqual((rivals, bench.key()), ([(True, 3)] * KEY_LINES, KEY))

    def test_a_long_chain_of_the_widest_registers(self):
        Path("long.chain").write_text("".join(
            f"device d{n} ir 128\nregister idcode length 128 opcode 1\nid {KEY + n}\n"
            "register key length 128 opcode 2\n"
            for n in range(60)
        ))
        chips = [simulator.Chip(128, {1: [128, KEY + n], 2: [128, 0]}, 1) for n in range(60)]
        code, output, _ = Bench(chips, "long.chain").run(f"write d41 key {KEY}")
        self.assertEqual((code, output.count("(id matches)")), (0, 59))
        self.assertEqual([chip.registers[2][1] for chip in chips], [0] * 41 + [KEY] + [0] * 18)

        # The top bit of the farthest id is enough to fail a read, and to call off a write.
        chips[59].registers[1][1] ^= 1 << 127
        for arguments in ["read d0 key", "write d0 key 1"]:
            code, output, _ = Bench(chips, "long.chain").run(arguments)
            self.assertEqual((code, output.count("WRONG ID"), chips[0].registers[2][1]), (1, 1, 0))


class Scripts(unittest.TestCase):
    def test_stops_at_a_wrong_value_and_names_the_last_write(self):
        bench = Bench()
        start = time.monotonic()
        code, output, errors = bench.run_script(BRING_UP)
        self.assertGreaterEqual(time.monotonic() - start, 0.2)
        self.assertEqual((code, bench.control(), bench.key()), (5, 0xA52, 0))
        count = lambda start: sum(line.startswith(start) for line in bench.commands)
        self.assertEqual([count("HELLO"), count("CAPTURE"), count("UPDATE DR")], [1, 10, 2])
        self.assertEqual(re.findall(r"(?m)^line (\d+): ", output), ["1", "2", "4", "5"])
        self.assertTrue(output.endswith("enable=1\n" + bench.run("read fpga control")[1]))
        self.assertEqual(
            errors,
            "scanchain: line 5: fpga.control.enable is 0x0, expected 0x1; "
            "the last write was on line 2\n",
        )

    def test_each_step_sends_and_prints_what_it_would_alone(self):
        script = BRING_UP.replace("enable=1", "enable=0")
        alone, output, commands = Bench(), "", []
        for number, line in enumerate(script.splitlines(), 1):
            if not line.startswith("#"):
                output += f"line {number}: {line}\n"
            if not line.startswith(("#", "wait")):
                alone.commands = []
                output += alone.run(line)[1]
                commands += alone.commands[2:]

        bench = Bench()
        self.assertEqual(bench.run_script(script), (0, output, ""))
        self.assertEqual((bench.commands[2:], bench.control(), bench.key()), (commands, 0xA52, 1))

    def test_each_nudge_starts_from_its_own_capture(self):
        bench, written = Bench(), []

        def answer(line):
            reply = bench.answer(line)
            if line == "UPDATE DR":
                written.append(bench.control())
            return reply

        script = (
            "set fpga control enable=0 divider+=0x10\n"
            "set fpga control divider+=0x10 mode-=0\n"
            "set fpga control divider-=3\n"
            "expect fpga control 0x2f4\n"
        )
        self.assertEqual(bench.run_script(script, answer)[::2], (0, ""))
        self.assertEqual(written, [0x224, 0x324, 0x2F4])

    def test_the_readmes_script_runs_as_shown(self):
        script = (EXAMPLES / "bring-up.steps").read_text()
        self.assertIn(textwrap.indent(script, "    "), (EXAMPLES.parent / "README.md").read_text())
        bench = Bench()
        self.assertEqual((bench.run_script(script)[::2], bench.control()), ((0, ""), 0xA53))

    def test_an_error_from_the_adapter_says_what_was_written(self):
        for command, nth, code, line, ending, control in [
            ("CAPTURE IR", 1, 3, 1, "no data register was written", 0x125),
            ("CAPTURE IR", 3, 6, 2, "the last write was on line 1", 0x124),
            ("UPDATE DR", 2, 4, 2, "the register may or may not have been written", 0x124),
        ]:
            bench = Bench()
            is_due = lambda: bench.commands.count(command) == nth
            answer = lambda sent: "ERROR no power\n" if is_due() else bench.answer(sent)
            reason = f'the adapter refused "{command}": no power'
            message = f"scanchain: line {line}: PORT: {reason}; {ending}\n"
            self.assertEqual(bench.run_script(BRING_UP, answer)[::2], (code, message))
            self.assertEqual((bench.commands[-1], bench.control()), (command, control))
            self.assertEqual(bench.commands.count(command), nth)

    def test_a_killed_run_shows_how_far_it_got_and_kept_its_port(self):
        bench, read = Bench(), Bench().run("read fpga control")[1]
        Path("up.steps").write_text("read fpga control\nwait 60000\nwrite fpga key 1\n")
        process = bench.start("run up.steps")
        deadline = time.monotonic() + 30
        while "line 2" not in Path("out").read_text() and time.monotonic() < deadline:
            bench.serve()

        # No other run can come between two steps.
        command = [os.environ["PROGRAM"], bench.chain, "write", "fpga", "key", "2"]
        rival = subprocess.run([*command, "--port", bench.path], capture_output=True, text=True)
        process.kill()
        process.communicate()
        self.assertEqual(
            Path("out").read_text(), f"line 1: read fpga control\n{read}line 2: wait 60000\n"
        )
        self.assertEqual((rival.returncode, bench.key()), (3, 0))
        self.assertIn("another program is using it", rival.stderr)

    def test_a_heading_is_out_before_its_step_sends_anything(self):
        bench = Bench()
        seen = []

        def answer(line):
            if line == "CAPTURE IR":
                seen.append(Path("out").read_text().splitlines()[-1])
            return bench.answer(line)

        self.assertEqual(bench.run_script("read cpu debug\nread fpga key", answer)[0], 0)
        self.assertEqual(seen, ["line 1: read cpu debug", "line 2: read fpga key"])


class LostOutput(unittest.TestCase):
    RESTART = "set fpga control enable=0\nwait 200\nset fpga control enable=1\n"
    LOST = 7, "scanchain: everything was done, but the output was lost\n"
    DIFFERS = 5, (
        "scanchain: line 4: fpga.control is 0x125, expected 0x000; the last write was on line 3\n"
    )

    def check_scripts(self, start):
        for last_line, result in [("", self.LOST), ("expect fpga control 0\n", self.DIFFERS)]:
            bench = Bench()
            Path("up.steps").write_text(self.RESTART + last_line)
            self.assertEqual(bench.finish(start(bench)), result)
            self.assertEqual((bench.commands.count("UPDATE DR"), bench.control()), (2, 0x125))

    def test_a_script_goes_on_when_its_pipe_is_closed(self):
        def start(bench):
            reader, writer = os.pipe()
            process = bench.start("run up.steps", writer)
            while not select.select([reader], [], [], 0)[0]:
                bench.serve()
            with open(reader) as pipe:
                self.assertEqual(pipe.readline(), "line 1: set fpga control enable=0\n")
            return process

        self.check_scripts(start)

    def test_a_script_goes_on_when_its_disk_is_full(self):
        self.check_scripts(lambda bench: bench.start("run up.steps", "/dev/full"))

    def test_a_nudge_on_a_full_disk_says_that_it_was_done(self):
        bench = Bench()
        process = bench.start("set fpga control divider+=1", "/dev/full")
        self.assertEqual((bench.finish(process), bench.control()), (self.LOST, 0x135))

    def test_the_exit_code_is_kept_when_its_message_is_lost_too(self):
        bench = Bench()
        Path("up.steps").write_text(self.RESTART)
        reader, writer = os.pipe()
        os.close(reader)
        command = [os.environ["PROGRAM"], bench.chain, "run", "up.steps", "--port", bench.path]
        process = subprocess.Popen(command, stdout=writer, stderr=writer)
        while process.poll() is None:
            bench.serve()
        self.assertEqual((process.returncode, bench.commands.count("UPDATE DR")), (7, 2))

    def test_a_dry_run_never_says_that_everything_was_done(self):
        bench = Bench()
        for arguments in ["write fpga key 1 --dry-run", "--help"]:
            self.assertEqual(bench.finish(bench.start(arguments, "/dev/full"))[0], 101)


if __name__ == "__main__":
    unittest.main()
