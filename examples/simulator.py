"""An adapter with the chips of board.chain behind it, on a pseudo-terminal.

Usage: python3 simulator.py PATH

PATH becomes a link to the serial device, until the simulator is stopped.
"""
import os
import re
import signal
import sys
import tty


class Chip:
    """`registers` maps an opcode to [length, value]. Any other opcode selects bypass."""

    def __init__(self, instruction_length, registers, id_opcode=None):
        self.instruction_length = instruction_length
        self.registers = registers
        self.id_opcode = id_opcode
        self.instruction = id_opcode
        self.capture("DR")

    def capture(self, kind):
        if kind == "IR":
            self.length, self.shifter = self.instruction_length, 1
        else:
            self.length, self.shifter = self.registers.get(self.instruction, (1, 0))

    def shift(self, bit):
        out = self.shifter & 1
        self.shifter = self.shifter >> 1 | bit << self.length - 1
        return out

    def update(self, kind):
        if kind == "IR":
            self.instruction = self.shifter
        elif self.instruction in self.registers and self.instruction != self.id_opcode:
            self.registers[self.instruction][1] = self.shifter


def example_board():
    """The first chip is the nearest to TDO."""
    return [
        Chip(4, {0xE: [32, 0x5BA00477], 0xA: [35, 0]}, id_opcode=0xE),
        Chip(3, {}),
        Chip(6, {0x09: [32, 0x0362D093], 0x02: [12, 0x125], 0x03: [128, 0]}, id_opcode=0x09),
    ]


class Adapter:
    """`frame` is the kind of frame that has begun and not yet ended, or None."""

    def __init__(self, chips):
        self.chips = chips
        self.frame = None

    def answer(self, command):
        """Carries out one command of PROTOCOL.md, and returns the reply."""
        operand = command.partition(" ")[2]
        if re.fullmatch(r"HELLO \w+", command):
            self.frame = None
            return f"OK {command}"
        if re.fullmatch(r"CAPTURE (IR|DR)", command):
            self.frame = operand
            for chip in self.chips:
                chip.capture(operand)
            return f"OK {command}"
        if re.fullmatch(r"SHIFT [01]{1,64}", command):
            if self.frame is None:
                return "ERROR no frame has begun"
            out = ""
            for bit in map(int, operand):
                for chip in reversed(self.chips):
                    bit = chip.shift(bit)
                out += str(bit)
            return f"OK {command} {out}"
        if re.fullmatch(r"UPDATE (IR|DR)", command):
            if self.frame != operand:
                return f"ERROR no {operand} frame has begun"
            self.frame = None
            for chip in self.chips:
                chip.update(operand)
            return f"OK {command}"
        return "ERROR unknown command"


def main(link):
    signal.signal(signal.SIGTERM, signal.default_int_handler)
    adapter_end, device = os.openpty()
    tty.setraw(device)
    os.symlink(os.ttyname(device), link)
    adapter = Adapter(example_board())
    try:
        for line in open(adapter_end, "rb"):
            reply = adapter.answer(line.decode("latin-1").removesuffix("\n"))
            os.write(adapter_end, f"{reply}\n".encode())
    except KeyboardInterrupt:
        pass
    finally:
        os.unlink(link)


if __name__ == "__main__":
    main(sys.argv[1]) if len(sys.argv) == 2 else sys.exit(__doc__)
