#!/usr/bin/env python3
"""Runs the built program, in real time, against an adapter that restarts as its port is opened."""
import os
import select
import sys
import time
import unittest
from pathlib import Path

sys.dont_write_bytecode = True
from bench import READ_PULSES, Bench

NUDGE = "set fpga control divider+=1"


def lose_input(bench, seconds):
    """Drops every byte that arrives within this long of the first."""
    select.select([bench.adapter_end], [], [], 10)
    end = time.monotonic() + seconds
    while time.monotonic() < end:
        if select.select([bench.adapter_end], [], [], 0.01)[0]:
            os.read(bench.adapter_end, 4096)


class RestartingAdapter(unittest.TestCase):
    def test_one_that_loses_its_first_input_is_reached(self):
        usual_output = Bench().run(NUDGE)[1]
        for seconds, banner in [(1.5, b""), (3, b"ready\r\n")]:
            bench = Bench()
            process = bench.start(NUDGE)
            lose_input(bench, seconds)
            os.write(bench.adapter_end, banner)
            self.assertEqual((bench.finish(process), bench.control()), ((0, ""), 0x135))
            self.assertEqual(bench.pulses(), READ_PULSES * 2 + ["UPDATE DR"])
            self.assertEqual(Path("out").read_text(), usual_output)

    def test_one_that_never_answers_is_only_greeted(self):
        bench = Bench()
        start = time.monotonic()
        message = "scanchain: PORT: the adapter didn't answer in time; no data register was written\n"
        self.assertEqual(bench.run(NUDGE, lambda line: ""), (3, "", message))
        self.assertLess(time.monotonic() - start, 20)
        self.assertEqual({line.split()[0] for line in bench.commands}, {"!", "HELLO"})


unittest.main()
