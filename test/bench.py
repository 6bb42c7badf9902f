"""What the scripts here share: the built program and a simulated adapter, on a pseudo-terminal."""
import fcntl
import os
import select
import struct
import subprocess
import sys
from pathlib import Path

EXAMPLES = Path(__file__).resolve().parent.parent / "examples"
sys.path.insert(0, str(EXAMPLES))
import simulator

TCGETS2 = 0x802C542A
KEY = 0xFEDCBA98_76543210_0F1E2D3C_4B5A6978

READ_PULSES = ["CAPTURE IR", "UPDATE IR", "CAPTURE DR"]

# The chip and the opcode of the example board's registers. Only some tests add the usercode.
REGISTERS = {
    "cpu.idcode": (0, 0xE),
    "fpga.idcode": (2, 0x09),
    "fpga.usercode": (2, 0x08),
    "fpga.control": (2, 0x02),
    "fpga.key": (2, 0x03),
}


class Bench:
    """An adapter and its board. The line starts in a terminal's usual modes, with echo on."""

    def __init__(self, chips=None, chain=EXAMPLES / "board.chain"):
        self.adapter_end, self.device = os.openpty()
        self.path = os.ttyname(self.device)
        self.chips = chips or simulator.example_board()
        self.adapter = simulator.Adapter(self.chips)
        self.chain = chain
        self.unread = b""
        self.commands = []

    def held(self, register):
        chip, opcode = REGISTERS[register]
        return self.chips[chip].registers[opcode][1]

    def load(self, register, value, length=None):
        """The register keeps its length, unless another is given."""
        chip, opcode = REGISTERS[register]
        registers = self.chips[chip].registers
        registers[opcode] = [length or registers[opcode][0], value]

    def select(self, register):
        chip, opcode = REGISTERS[register]
        self.chips[chip].instruction = opcode

    def key(self):
        return self.held("fpga.key")

    def control(self):
        return self.held("fpga.control")

    def pulses(self):
        return [line for line in self.commands if line.startswith(("CAPTURE", "UPDATE"))]

    def baud(self):
        # The speed is set as a number and not as a constant, so only termios2 shows it.
        return struct.unpack("40xI", fcntl.ioctl(self.device, TCGETS2, bytes(44)))[0]

    def answer(self, command):
        return self.adapter.answer(command) + "\r\n"

    def start(self, arguments, output="out"):
        """`output` is a path, or a file descriptor to hand over."""
        command = [os.environ["PROGRAM"], self.chain, *arguments.split(), "--port", self.path]
        with open(output, "w") as out:
            # In a session of its own, the program could take the device for its terminal.
            return subprocess.Popen(
                command, stdout=out, stderr=subprocess.PIPE, text=True, start_new_session=True
            )

    def serve(self, answer=None):
        """Answers the commands that have arrived."""
        if select.select([self.adapter_end], [], [], 0.001)[0]:
            self.unread += os.read(self.adapter_end, 4096)
        *lines, self.unread = self.unread.split(b"\n")
        for line in lines:
            self.commands.append(line.decode())
            os.write(self.adapter_end, (answer or self.answer)(line.decode()).encode("latin-1"))

    def run(self, arguments, answer=None):
        """Serves one run to its end, and returns its exit code, output and errors."""
        code, errors = self.finish(self.start(arguments), answer)
        return code, Path("out").read_text(), errors

    def finish(self, process, answer=None):
        """Serves a run that has started to its end, and returns its exit code and errors."""
        while process.poll() is None:
            self.serve(answer)
        return process.returncode, process.communicate()[1].replace(self.path, "PORT")

    def run_script(self, text, answer=None):
        Path("up.steps").write_text(text)
        return self.run("run up.steps", answer)
