#!/usr/bin/env python3
"""Runs single requests against the simulated board: its registers, ids, fields and paths."""
import re
import select
import sys
import textwrap
import unittest
from pathlib import Path

sys.dont_write_bytecode = True
from bench import EXAMPLES, KEY, READ_PULSES, Bench, simulator


def with_usercode(held):
    """A bench whose fpga has a second id, which is described as 0x1234."""
    described = (EXAMPLES / "board.chain").read_text()
    Path("user.chain").write_text(described + "register usercode length 16 opcode 0x08\nid 0x1234\n")
    bench = Bench(chain="user.chain")
    bench.load("fpga.usercode", held, length=16)
    return bench


def stopped(reason):
    """What a run gives when a path isn't as long as its frame."""
    return 1, "", f"scanchain: {reason}; no data register was written\n"


class Registers(unittest.TestCase):
    def test_the_readmes_example_runs_as_shown(self):
        readme = (EXAMPLES.parent / "README.md").read_text()
        shown = r"\$ tmp/main examples/board.chain (.*) --port tmp/adapter\n((?:    .*\n)+)"
        arguments, output = re.search(shown, readme).groups()
        self.assertEqual(Bench().run(arguments), (0, textwrap.dedent(output), ""))

    def test_a_write_reads_back(self):
        bench = Bench()
        self.assertEqual(bench.run(f"write fpga key {KEY:#x}")[::2], (0, ""))
        self.assertEqual(bench.key(), KEY)
        self.assertEqual(
            bench.run("read fpga key")[1].splitlines()[-1], f"fpga.key = {KEY:#x}"
        )
        self.assertEqual(bench.key(), KEY)
        self.assertEqual(bench.commands.count("UPDATE DR"), 1)

    def test_a_dry_run_and_a_refusal_send_nothing(self):
        bench = Bench()
        self.assertEqual(bench.run("write fpga key 1 --dry-run")[0], 0)
        self.assertEqual(bench.run(f"write fpga key {1 << 128}")[0], 2)
        self.assertEqual(select.select([bench.adapter_end], [], [], 0)[0], [])
        self.assertEqual((bench.commands, bench.unread), ([], b""))

    def test_a_long_chain_of_the_widest_registers(self):
        Path("long.chain").write_text("".join(
            f"device d{n} ir 128\nregister idcode length 128 opcode 1\nid {KEY + n}\n"
            "register key length 128 opcode 2\n"
            for n in range(60)
        ))
        chips = [simulator.Chip(128, {1: [128, KEY + n], 2: [128, 0]}, 1) for n in range(60)]
        code, output, _ = Bench(chips, "long.chain").run(f"write d41 key {KEY}")
        self.assertEqual((code, output.count("(id matches)")), (0, 59))
        self.assertEqual([chip.registers[2][1] for chip in chips], [0] * 41 + [KEY] + [0] * 18)

        # The top bit of the farthest id is enough to fail a read, and to call off a write.
        chips[59].registers[1][1] ^= 1 << 127
        for arguments in ["read d0 key", "write d0 key 1"]:
            code, output, _ = Bench(chips, "long.chain").run(arguments)
            self.assertEqual((code, output.count("WRONG ID"), chips[0].registers[2][1]), (1, 1, 0))


class Ids(unittest.TestCase):
    def test_a_wrong_id_exits_with_1(self):
        bench = Bench()
        bench.load("cpu.idcode", bench.held("cpu.idcode") ^ 2)
        code, output, errors = bench.run("write fpga key 1")
        self.assertEqual((code, bench.key()), (1, 0))
        self.assertIn("WRONG ID", output)
        self.assertIn("no data register was written", errors)

    def test_the_wrong_chip_is_not_written(self):
        bench = Bench()
        bench.load("fpga.idcode", 0x13631093)
        result = bench.run("write fpga control 0xa53")
        self.assertEqual((result[0], bench.control()), (1, 0x125))
        self.assertEqual(bench.pulses(), READ_PULSES)
        self.assertEqual(result, bench.run("read fpga idcode"))
        self.assertEqual(
            result[1].splitlines()[-1], "fpga.idcode = 0x13631093 (WRONG ID, expected 0x0362d093)"
        )
        self.assertEqual(bench.run("read fpga control")[0], 0)

    def test_the_wrong_chip_is_not_set(self):
        bench = Bench()
        bench.load("fpga.idcode", 0x13631093)
        self.assertEqual(bench.run("set fpga control mode=7 enable=0")[0], 1)
        self.assertEqual((bench.control(), bench.pulses()[-1]), (0x125, "CAPTURE DR"))

    def test_the_right_chip_is_written_after_its_id_is_read(self):
        bench = Bench()
        code, output, _ = bench.run("write fpga control 0xa53")
        self.assertEqual((code, bench.control()), (0, 0xA53))
        self.assertEqual(bench.pulses(), READ_PULSES * 2 + ["UPDATE DR"])
        self.assertIn("fpga.control was 0x125\n", output)
        self.assertNotIn("fpga.idcode", output)

    def test_a_chip_whose_second_id_is_wrong_is_not_written(self):
        read = with_usercode(0x9999).run("read fpga usercode")
        self.assertTrue(read[1].endswith("fpga.usercode = 0x9999 (WRONG ID, expected 0x1234)\n"))
        for request in ["write fpga control 0xa53", "set fpga control enable=0"]:
            bench = with_usercode(0x9999)
            self.assertEqual(bench.run(request), (1, *read[1:]))
            self.assertEqual((bench.pulses(), bench.control()), (READ_PULSES * 2, 0x125))

    def test_an_expect_does_not_read_a_second_id(self):
        bench = with_usercode(0x9999)
        self.assertEqual((bench.run("expect fpga control 0x125")[0], bench.pulses()), (0, READ_PULSES))

    def test_a_write_stops_at_the_first_id_that_is_wrong(self):
        bench = with_usercode(0x9999)
        bench.load("fpga.idcode", 0x13631093)
        result = bench.run("write fpga control 0xa53")
        self.assertEqual((result[0], bench.pulses()), (1, READ_PULSES))
        self.assertEqual(result, bench.run("read fpga idcode"))

    def test_a_chip_is_written_after_both_of_its_ids_are_read(self):
        bench = with_usercode(0x1234)
        result = bench.run("write fpga control 0xa53")
        self.assertEqual((result[0], bench.control()), (0, 0xA53))
        self.assertEqual(bench.pulses(), READ_PULSES * 3 + ["UPDATE DR"])
        self.assertEqual(result, Bench().run("write fpga control 0xa53"))


class Fields(unittest.TestCase):
    def test_an_expect_sends_and_prints_what_a_read_does(self):
        reader = Bench()
        output = reader.run("read fpga control")[1]
        differs = "scanchain: fpga.control.mode is 0x2, expected 0x3; no data register was written\n"
        for values, code, errors in [("0x125", 0, ""), ("mode=2", 0, ""), ("mode=3", 1, differs)]:
            bench = Bench()
            self.assertEqual(bench.run(f"expect fpga control {values}"), (code, output, errors))
            self.assertEqual(bench.commands[2:], reader.commands[2:])

    def test_a_set_sends_and_prints_what_a_write_of_its_result_does(self):
        bench, writer = Bench(), Bench()
        result = bench.run("set fpga control mode=7 enable=0")
        self.assertEqual((result[0], bench.control()), (0, 0x12E))
        self.assertEqual(result, writer.run("write fpga control 0x12e"))
        self.assertEqual(bench.commands[2:], writer.commands[2:])
        self.assertEqual(bench.pulses(), READ_PULSES * 2 + ["UPDATE DR"])

        output = bench.run("read fpga control")[1]
        self.assertEqual(bench.run("expect fpga control divider=18 mode=7"), (0, output, ""))
        message = "scanchain: fpga.control is 0x12e, expected 0x125; no data register was written\n"
        self.assertEqual(bench.run("expect fpga control 0x125"), (1, output, message))
        self.assertEqual(bench.commands.count("UPDATE DR"), 1)

    def test_a_nudge_sends_and_prints_what_a_write_of_its_result_does(self):
        bench, writer = Bench(), Bench()
        result = bench.run("set fpga control divider+=3 mode-=1")
        self.assertEqual((result[0], bench.control()), (0, 0x153))
        self.assertEqual(result, writer.run("write fpga control 0x153"))
        self.assertEqual(bench.commands[2:], writer.commands[2:])
        self.assertEqual(bench.pulses(), READ_PULSES * 2 + ["UPDATE DR"])

    def test_a_nudge_that_does_not_fit_writes_nothing(self):
        bench = Bench()
        output = bench.run("read fpga control")[1].replace("control =", "control was")
        reason = "fpga.control.mode is 0x2, so subtracting 0x3 would take it below 0"
        self.assertEqual(
            bench.run("set fpga control divider+=3 mode-=3"),
            (1, output, f"scanchain: {reason}; no data register was written\n"),
        )
        self.assertEqual((bench.control(), bench.pulses()[-1]), (0x125, "CAPTURE DR"))


class Paths(unittest.TestCase):
    def test_a_register_of_another_length_is_neither_written_nor_read(self):
        for length, held, found in [
            (8, 0x25, 41), (16, 0x125, 49),
            (140, 0, 173), (140, (1 << 140) - 1, 173), (140, KEY << 12 | 0x125, 173),
        ]:
            for request in ["write fpga control 0xa53", "read fpga control"]:
                bench = Bench()
                bench.load("fpga.control", held, length)
                reason = f"the data path has {found} bits, but the description gives 45"
                self.assertEqual(bench.run(request), stopped(reason))
                self.assertEqual((bench.control(), bench.pulses()[-1]), (held, "CAPTURE DR"))

    def test_an_instruction_register_of_another_length_gets_no_update(self):
        described = (EXAMPLES / "board.chain").read_text()
        Path("other.chain").write_text(described.replace("flash ir 3", "flash ir 4"))
        bench = Bench(chain="other.chain")
        reason = "the instruction path has 13 bits, but the description gives 14"
        self.assertEqual(bench.run("read cpu idcode"), stopped(reason))
        self.assertEqual(bench.pulses(), ["CAPTURE IR"])

    def test_a_stuck_line_gets_no_update(self):
        Path("one.chain").write_text("device dac ir 4\nregister level length 12 opcode 2\n")
        for level in "01":
            for bench, request in [
                (Bench(), "read cpu idcode"),
                (Bench(chain="one.chain"), "read dac level"),
                (Bench(chain="one.chain"), "write dac level 0xa53"),
            ]:
                def answer(line):
                    if not line.startswith("SHIFT "):
                        return bench.answer(line)
                    return f"OK {line} {level * len(line.split()[1])}\n"

                reason = "no test bits came back through the instruction path"
                self.assertEqual(bench.run(request, answer), stopped(reason))
                self.assertEqual(bench.pulses(), ["CAPTURE IR"])


unittest.main()
