// These tests run the real main on a simulated machine.
import server/scenarios { CommandResult, run_command, write_file }
import ./samples

fn with_tool(scene: fn()) {
  scenarios.run(main, autostart: false, files: [("board", samples.board_text())], scene)
}

fn refusal(message: Str) -> CommandResult {
  CommandResult { exit_code: 2, stderr: "scanchain: {message}\n" }
}

test "a dry run prints every frame" with scenarios {
  with_tool(() => {
    expect run_command("board write fpga control 0xa53 --dry-run") == CommandResult {
      stdout: """
        instruction frame, 13 bits: 0111111100100
          offset  bits  register        value
               0     4  cpu.idcode      0xe
               4     3  flash.(bypass)  0x7
               7     6  fpga.idcode     0x09
        data frame, 65 bits: {"0".repeat(65)}
          offset  bits  register        value
               0    32  cpu.idcode      0x00000000
              32     1  flash.(bypass)  0x0
              33    32  fpga.idcode     0x00000000
        the write goes on only if every id above matches
        instruction frame, 13 bits: 0111111010000
          offset  bits  register        value
               0     4  cpu.idcode      0xe
               4     3  flash.(bypass)  0x7
               7     6  fpga.control    0x02
        data frame, 45 bits: 000000000000000000000000000000000110010100101
          offset  bits  register        value
               0    32  cpu.idcode      0x00000000
              32     1  flash.(bypass)  0x0
              33    12  fpga.control    0xa53
        dry run: nothing was sent, and the data frame would be followed by an update

        """,
    }

    expect run_command("-n board read cpu debug").stdout.ends_with("followed by no update\n")
  })
}

test "a write's dry run starts with a read of each of the device's ids" with scenarios {
  with_tool(() => {
    write_file(
      "b.chain",
      """
        device cpu ir 4
          register idcode length 8 opcode 0xe
            id 0x77
        device flash ir 3 bypass
        device adc ir 3
          register gain length 6 opcode 1
          register part length 4 opcode 2
            id 0x9
          register serial length 16 opcode 4
            id 0x1234
        """,
    )

    expect run_command("b.chain write adc gain 0x2b --dry-run") == CommandResult {
      stdout: """
        instruction frame, 10 bits: 0111111010
          offset  bits  register        value
               0     4  cpu.idcode      0xe
               4     3  flash.(bypass)  0x7
               7     3  adc.part        0x2
        data frame, 13 bits: 0000000000000
          offset  bits  register        value
               0     8  cpu.idcode      0x00
               8     1  flash.(bypass)  0x0
               9     4  adc.part        0x0
        instruction frame, 10 bits: 0111111001
          offset  bits  register        value
               0     4  cpu.idcode      0xe
               4     3  flash.(bypass)  0x7
               7     3  adc.serial      0x4
        data frame, 25 bits: 0000000000000000000000000
          offset  bits  register        value
               0     8  cpu.idcode      0x00
               8     1  flash.(bypass)  0x0
               9    16  adc.serial      0x0000
        the write goes on only if every id above matches
        instruction frame, 10 bits: 0111111100
          offset  bits  register        value
               0     4  cpu.idcode      0xe
               4     3  flash.(bypass)  0x7
               7     3  adc.gain        0x1
        data frame, 15 bits: 000000000110101
          offset  bits  register        value
               0     8  cpu.idcode      0x00
               8     1  flash.(bypass)  0x0
               9     6  adc.gain        0x2b
        dry run: nothing was sent, and the data frame would be followed by an update

        """,
    }
  })
}

test "refuses a bad request" with scenarios {
  with_tool(() => {
    expect run_command("-n board read dsp idcode") == refusal("the chain has no device named dsp")
    expect run_command("-n board read cpu key") == refusal("cpu has no register named key")
    expect run_command("-n board read flash idcode")
      == refusal("flash is marked as bypassed, so its registers can't be reached")
    expect run_command("-n board write cpu idcode 1")
      == refusal("idcode is an identification register, so it can't be written")
    expect run_command("-n board write fpga control 4096") == refusal("4096 doesn't fit in 12 bits")
    expect run_command("-n board write fpga control -1")
      == refusal("-1 isn't a number such as 165, 0xa5 or 0b1010_0101")
  })
}

const adc_chain = """
  device cpu ir 4
    register idcode length 8 opcode 0xe
      id 0x77
  device adc ir 3
    register part length 4 opcode 2
      id 0x9
      field maker 3:2
    register setup length 10 opcode 1
      field gain 9:6
      field rate 3:1
      field on 0
      field low 1:0
  """

test "a set's dry run is a write's, with x for each bit that's kept" with scenarios {
  with_tool(() => {
    write_file("b.chain", adc_chain)
    expect run_command("b.chain set adc setup rate=0b110 gain=13 --dry-run") == CommandResult {
      stdout: """
        instruction frame, 7 bits: 0111010
          offset  bits  register    value
               0     4  cpu.idcode  0xe
               4     3  adc.part    0x2
        data frame, 12 bits: 000000000000
          offset  bits  register    value
               0     8  cpu.idcode  0x00
               8     4  adc.part    0x0
        the write goes on only if every id above matches
        instruction frame, 7 bits: 0111100
          offset  bits  register    value
               0     4  cpu.idcode  0xe
               4     3  adc.setup   0x1
        data frame, 18 bits: 00000000x011xx1011
          offset  bits  register    value
               0     8  cpu.idcode  0x00
               8    10  adc.setup   0b1101xx110x
        dry run: nothing was sent, and the data frame would be followed by an update

        """,
    }

    // It's in binary even if no bit is kept.
    expect run_command("-n board set fpga control divider=1 mode=0 enable=1").stdout
      .contains("fpga.control    0b000000010001\n")
  })
}

test "refuses a set of fields that share a bit, of an id, or of a whole value" with scenarios {
  with_tool(() => {
    write_file("b.chain", adc_chain)
    expect run_command("b.chain set adc setup rate=1 low=2 --dry-run")
      == refusal("rate and low share a bit")
    expect run_command("b.chain set adc part maker=2 --dry-run")
      == refusal("part is an identification register, so it can't be written")
    expect run_command("-n b.chain set adc setup {each("5", "on=1 5")}")
      == refusal("expected FIELD=VALUE, and not 5")
    expect run_command("-n b.chain set adc setup").exit_code == 2
  })
}

test "a set's dry run has ? for each bit that's nudged" with scenarios {
  with_tool(() => {
    write_file("b.chain", adc_chain)
    expect run_command("b.chain set adc setup gain+=2 on=1 rate-=0x1 --dry-run") == CommandResult {
      stdout: """
        instruction frame, 7 bits: 0111010
          offset  bits  register    value
               0     4  cpu.idcode  0xe
               4     3  adc.part    0x2
        data frame, 12 bits: 000000000000
          offset  bits  register    value
               0     8  cpu.idcode  0x00
               8     4  adc.part    0x0
        the write goes on only if every id above matches
        instruction frame, 7 bits: 0111100
          offset  bits  register    value
               0     4  cpu.idcode  0xe
               4     3  adc.setup   0x1
        data frame, 18 bits: 000000001???xx????
          offset  bits  register    value
               0     8  cpu.idcode  0x00
               8    10  adc.setup   0b????xx???1
        dry run: nothing was sent, and the data frame would be followed by an update

        """,
    }

    expect run_command("-n board set fpga control divider+=3 enable=0").stdout
      .contains("fpga.control    0b????????xxx0\n")
  })
}

test "an expect's dry run is a read's" with scenarios {
  with_tool(() => {
    expect run_command("-n board expect fpga control {each("0x125", "mode=3 enable=1")}")
      == run_command("-n board read fpga control")
  })
}

test "refuses an expect whose values can't be there, or that mixes its two forms" with scenarios {
  with_tool(() => {
    expect run_command("-n board expect fpga control 4096")
      == refusal("4096 doesn't fit in 12 bits")
    expect run_command("-n board expect fpga control mode=8")
      == refusal("mode=8 doesn't fit in 3 bits")
    expect run_command("-n board expect fpga control {each("5 mode=2", "mode=2 5", "5 5")}")
      == refusal("expected FIELD=VALUE, and not 5")
    expect run_command("-n board expect fpga control").exit_code == 2
  })
}

test "refuses a description that's missing or wrong" with scenarios {
  with_tool(() => {
    expect run_command("-n other read a r") == refusal("other: no such file or folder")
    write_file("other", "# Nothing fits.\ndevice a ir 0\n")
    expect run_command("-n other read a r")
      == refusal("other: line 2: a length has to be from 1 to 128")
  })
}

test "a lone CR ends a comment, so the next device is in the frame" with scenarios {
  with_tool(() => {
    write_file(
      "b.chain",
      "device dac ir 4\r  register level length 8 opcode 2 # the output\r"
        + "device flash ir 3 bypass\r\n",
    )

    expect run_command("b.chain read dac level --dry-run") == CommandResult {
      stdout: """
        instruction frame, 7 bits: 0100111
          offset  bits  register        value
               0     4  dac.level       0x2
               4     3  flash.(bypass)  0x7
        data frame, 9 bits: 000000000
          offset  bits  register        value
               0     8  dac.level       0x00
               8     1  flash.(bypass)  0x0
        dry run: nothing was sent, and the data frame would be followed by no update

        """,
    }
  })
}

test "refuses an opcode or a value that has a leading zero" with scenarios {
  with_tool(() => {
    advice = "has a leading zero; write 0b before binary, 0x before hexadecimal, or drop the zero"
    write_file("b.chain", "device dac ir 4\n  register level length 8 opcode 0010\n")
    expect run_command("b.chain read dac level --dry-run")
      == refusal("b.chain: line 2: opcode 0010 {advice}")

    write_file("b.chain", "device dac ir 4\n  register level length 8 opcode 2\n")
    expect run_command("b.chain write dac level 0_101 --dry-run") == refusal("0_101 {advice}")
  })
}

test "a length, a bit position or a number after 0x or 0b may start with 0" with scenarios {
  with_tool(() => {
    write_file(
      "b.chain",
      """
        device cpu ir 4
          register idcode length 8 opcode 0b0010
            id 0x07 mask 0x0f
        device dac ir 02
          register level length 08 opcode 0
            field code 07:00
        """,
    )

    expect run_command("b.chain write dac level 10 --dry-run") == CommandResult {
      stdout: """
        instruction frame, 6 bits: 010000
          offset  bits  register    value
               0     4  cpu.idcode  0x2
               4     2  dac.level   0x0
        data frame, 16 bits: 0000000001010000
          offset  bits  register    value
               0     8  cpu.idcode  0x00
               8     8  dac.level   0x0a
        dry run: nothing was sent, and the data frame would be followed by an update

        """,
    }
  })
}

test "the help shows each form that a set takes" with scenarios {
  with_tool(() => {
    expect run_command("--help").stdout.contains("FIELD=VALUE, FIELD+=N or FIELD-=N")
  })
}

test "needs a port unless it's a dry run" with scenarios {
  with_tool(() => {
    result = run_command("board read cpu idcode")
    expect result.exit_code == 2 and result.stderr.contains("--port or --dry-run is needed")
  })
}

const dac_chain = "device dac ir 2\nregister level length 6 opcode 1\nfield code 5:2\nfield on 0\n"

test "a script's dry run prints each heading and that step's, and doesn't wait" with scenarios {
  with_tool(() => {
    write_file("b.chain", dac_chain)
    write_file(
      "up.steps",
      "# Start the output.\r\nwrite dac level 0x20\r\n\r\n  set   dac level on=1  # last\n"
        + "wait 60000\rexpect dac level code=8 on=0b1",
    )

    start = Clock.monotonic()
    expect run_command("b.chain run up.steps --dry-run") == CommandResult {
      stdout: """
        line 2: write dac level 0x20
        instruction frame, 2 bits: 10
          offset  bits  register   value
               0     2  dac.level  0x1
        data frame, 6 bits: 000001
          offset  bits  register   value
               0     6  dac.level  0x20
        dry run: nothing was sent, and the data frame would be followed by an update
        line 4: set dac level on=1
        instruction frame, 2 bits: 10
          offset  bits  register   value
               0     2  dac.level  0x1
        data frame, 6 bits: 1xxxxx
          offset  bits  register   value
               0     6  dac.level  0bxxxxx1
        dry run: nothing was sent, and the data frame would be followed by an update
        line 5: wait 60000
        line 6: expect dac level code=8 on=0b1
        instruction frame, 2 bits: 10
          offset  bits  register   value
               0     2  dac.level  0x1
        data frame, 6 bits: 000000
          offset  bits  register   value
               0     6  dac.level  0x00
        dry run: nothing was sent, and the data frame would be followed by no update

        """,
    }

    expect Clock.monotonic() - start < 1s
  })
}

test "a script is refused whole, before the port is opened" with scenarios {
  with_tool(() => {
    command = "b.chain run up.steps {each("--port no-such-port", "--dry-run")}"
    write_file("b.chain", dac_chain)
    expect run_command(command) == refusal("up.steps: no such file or folder")
    write_file("up.steps", "# To do.\n")
    expect run_command(command) == refusal("up.steps: it has no steps")
    write_file(
      "up.steps",
      "write dac level 0x20\n\nset dac level code=16\nset dac level volume=1\n",
    )
    expect run_command(command) == refusal("up.steps: line 3: code=16 doesn't fit in 4 bits")
  })
}

test "a script's dry run has ? for a nudge, even of 0" with scenarios {
  with_tool(() => {
    write_file("b.chain", dac_chain)
    write_file(
      "trim.steps",
      "set dac level code-=0b11  # a little lower\nwait 50\nset dac level on+=0 code=12\n",
    )

    expect run_command("b.chain run trim.steps --dry-run") == CommandResult {
      stdout: """
        line 1: set dac level code-=0b11
        instruction frame, 2 bits: 10
          offset  bits  register   value
               0     2  dac.level  0x1
        data frame, 6 bits: xx????
          offset  bits  register   value
               0     6  dac.level  0b????xx
        dry run: nothing was sent, and the data frame would be followed by an update
        line 2: wait 50
        line 3: set dac level on+=0 code=12
        instruction frame, 2 bits: 10
          offset  bits  register   value
               0     2  dac.level  0x1
        data frame, 6 bits: ?x0011
          offset  bits  register   value
               0     6  dac.level  0b1100x?
        dry run: nothing was sent, and the data frame would be followed by an update

        """,
    }
  })
}

test "refuses a nudge of a field that shares a bit, or that's named twice" with scenarios {
  with_tool(() => {
    write_file("b.chain", adc_chain)
    expect run_command("b.chain set adc setup rate+=1 low=2 --dry-run")
      == refusal("rate and low share a bit")

    write_file("b.chain", dac_chain)
    write_file("trim.steps", "set dac level code+=1\nset dac level code+=2 code-=1\n")
    expect run_command("b.chain run trim.steps --port no-such-port")
      == refusal("trim.steps: line 2: code is named twice")
  })
}

test "an expect refuses a nudge, but takes a field whose name ends with a dash" with scenarios {
  with_tool(() => {
    write_file("b.chain", dac_chain + "field on- 1\n")
    nudge = each("code+=1", "code-=0")
    expect run_command("b.chain expect dac level {each("", "on=1 ")}{nudge} --dry-run")
      == refusal("expected FIELD=VALUE, and not {nudge}")
    expect run_command("-n b.chain expect dac level on-=1")
      == run_command("-n b.chain read dac level")
  })
}

const joined_comment = "a comment needs a space before its #"

test "refuses a line whose first # is part of a word" with scenarios {
  with_tool(() => {
    write_file("b.chain", "device dac ir 5\n  register level length 8 opcode 16#02#\n")
    expect run_command("b.chain write dac level 0xa5 --dry-run")
      == refusal("b.chain: line 2: {joined_comment}")

    write_file(
      "b.chain",
      "device dac ir 5\n  register level length 8 opcode 2\n    field code 7:1\n    field on 0\n",
    )
    write_file("up.steps", "set dac level on=0\nset dac level code=16#5A# on=1\n")
    expect run_command("b.chain run up.steps --port no-such-port")
      == refusal("up.steps: line 2: {joined_comment}")

    write_file("up.steps", "# Start.\nwrite dac level 0x20 # low\nwait 50#settle\n")
    expect run_command("b.chain run up.steps --dry-run")
      == refusal("up.steps: line 3: {joined_comment}")

    write_file("up.steps", "write fpga control 16#A53#\n")
    expect run_command("board run up.steps --dry-run")
      == refusal("up.steps: line 1: {joined_comment}")
  })
}

const three_ids_chain = """
  #The converter has three ids.
  device cpu ir 4\t#nearest TDO
    register idcode length 8 opcode 0xe
      id 0x77
    register build length 2 opcode 1
      id 3
  device adc ir 3
    register serial length 6 opcode 4
      id 0x21  # 16#21# in the data sheet
    register setup length 4 opcode 1
      field gain 3:1
      field on 0
    register part length 4 opcode 2
      id 0x9
    register usercode length 5 opcode 3
      id 0x10 mask 0x18

  """

test "a comment starts a line, or follows a space or a tab, and may hold a #" with scenarios {
  with_tool(() => {
    write_file("b.chain", three_ids_chain)
    write_file(
      "up.steps",
      "#Check, then write.\n \t#\nexpect adc setup on=0\t#off, 2#0#\nread adc usercode #\n",
    )

    expect run_command("b.chain run up.steps --dry-run") == CommandResult {
      stdout: """
        line 3: expect adc setup on=0
        instruction frame, 7 bits: 0111100
          offset  bits  register    value
               0     4  cpu.idcode  0xe
               4     3  adc.setup   0x1
        data frame, 12 bits: 000000000000
          offset  bits  register    value
               0     8  cpu.idcode  0x00
               8     4  adc.setup   0x0
        dry run: nothing was sent, and the data frame would be followed by no update
        line 4: read adc usercode
        instruction frame, 7 bits: 0111110
          offset  bits  register      value
               0     4  cpu.idcode    0xe
               4     3  adc.usercode  0x3
        data frame, 13 bits: 0000000000000
          offset  bits  register      value
               0     8  cpu.idcode    0x00
               8     5  adc.usercode  0x00
        dry run: nothing was sent, and the data frame would be followed by no update

        """,
    }
  })
}

test "a set reads its own device's ids in order, and only another's first" with scenarios {
  with_tool(() => {
    write_file("b.chain", three_ids_chain)
    expect run_command("b.chain set adc setup on=1 --dry-run") == CommandResult {
      stdout: """
        instruction frame, 7 bits: 0111001
          offset  bits  register    value
               0     4  cpu.idcode  0xe
               4     3  adc.serial  0x4
        data frame, 14 bits: 00000000000000
          offset  bits  register    value
               0     8  cpu.idcode  0x00
               8     6  adc.serial  0x00
        instruction frame, 7 bits: 0111010
          offset  bits  register    value
               0     4  cpu.idcode  0xe
               4     3  adc.part    0x2
        data frame, 12 bits: 000000000000
          offset  bits  register    value
               0     8  cpu.idcode  0x00
               8     4  adc.part    0x0
        instruction frame, 7 bits: 0111110
          offset  bits  register      value
               0     4  cpu.idcode    0xe
               4     3  adc.usercode  0x3
        data frame, 13 bits: 0000000000000
          offset  bits  register      value
               0     8  cpu.idcode    0x00
               8     5  adc.usercode  0x00
        the write goes on only if every id above matches
        instruction frame, 7 bits: 0111100
          offset  bits  register    value
               0     4  cpu.idcode  0xe
               4     3  adc.setup   0x1
        data frame, 12 bits: 000000001xxx
          offset  bits  register    value
               0     8  cpu.idcode  0x00
               8     4  adc.setup   0bxxx1
        dry run: nothing was sent, and the data frame would be followed by an update

        """,
    }
  })
}

const rom_chain = """
  device rom ir 2 bypass
    register idcode length 8 opcode 1
      id 0x5a
  device fpga ir 3
    register key length 128 opcode 3
  device dac ir 2
    register level length 8 opcode 1
  """

test "a decimal value may fill 128 bits, and no more" with scenarios {
  with_tool(() => {
    write_file("b.chain", rom_chain)
    expect run_command("b.chain write fpga key 170141183460469231731687303715884105733 --dry-run")
      == CommandResult {
        stdout: """
          instruction frame, 7 bits: 1111011
            offset  bits  register      value
                 0     2  rom.(bypass)  0x3
                 2     3  fpga.key      0x3
                 5     2  dac.(bypass)  0x3
          data frame, 130 bits: 0101{"0".repeat(124)}10
            offset  bits  register      value
                 0     1  rom.(bypass)  0x0
                 1   128  fpga.key      0x80000000000000000000000000000005
               129     1  dac.(bypass)  0x0
          dry run: nothing was sent, and the data frame would be followed by an update

          """,
      }

    too_wide = "340282366920938463463374607431768211456"
    expect run_command("b.chain write fpga key {too_wide} --port no-such-port")
      == refusal("{too_wide} doesn't fit in 128 bits")
  })
}

test "a device that's marked as bypassed can't be read, even if it has registers" with scenarios {
  with_tool(() => {
    write_file("b.chain", rom_chain)
    expect run_command("b.chain read rom idcode --dry-run")
      == refusal("rom is marked as bypassed, so its registers can't be reached")
  })
}

test "a script may expect an id's field, and nudge a field beside its dashed twin" with scenarios {
  with_tool(() => {
    write_file(
      "b.chain",
      "\u{feff}device\tdac ir 2\r\n\tregister part length 4 opcode 2\r\n\t\tid 0x9 mask 0x3\r\n"
        + "\t\tfield rev 3:2\r\n\tregister level length 8 opcode 1\r\n\t\tfield trim 7:4\r\n"
        + "\t\tfield trim- 1:0\r\n",
    )
    write_file(
      "up.steps",
      "\u{feff}expect dac part rev=2\nwait 010\nset\tdac level trim-=1 trim+=2\n",
    )

    expect run_command("b.chain run up.steps --dry-run") == CommandResult {
      stdout: """
        line 1: expect dac part rev=2
        instruction frame, 2 bits: 01
          offset  bits  register  value
               0     2  dac.part  0x2
        data frame, 4 bits: 0000
          offset  bits  register  value
               0     4  dac.part  0x0
        dry run: nothing was sent, and the data frame would be followed by no update
        line 2: wait 010
        line 3: set dac level trim-=1 trim+=2
        instruction frame, 2 bits: 01
          offset  bits  register  value
               0     2  dac.part  0x2
        data frame, 4 bits: 0000
          offset  bits  register  value
               0     4  dac.part  0x0
        the write goes on only if every id above matches
        instruction frame, 2 bits: 10
          offset  bits  register   value
               0     2  dac.level  0x1
        data frame, 8 bits: 10xx????
          offset  bits  register   value
               0     8  dac.level  0b????xx01
        dry run: nothing was sent, and the data frame would be followed by an update

        """,
    }
  })
}

test "a file's first bad line is named, even if a later one has a # in a word" with scenarios {
  with_tool(() => {
    write_file("b.chain", dac_chain)
    write_file("up.steps", "read dac level\nwait 0\nwrite dac level 16#A5#\n")
    expect run_command("b.chain run up.steps --dry-run")
      == refusal("up.steps: line 2: a wait has to be from 1 to 60000 milliseconds, in decimal")

    write_file(
      "b.chain",
      """
        device dac ir 2
          register level length 8 opcode 1
          register gain length 4 opcode 3
          register trim length 4 opcode 2#10#
        """,
    )
    expect run_command("b.chain read dac level --dry-run")
      == refusal("b.chain: line 3: opcode 3 is all ones, which selects bypass")
  })
}

test "a script that has only comments has no steps" with scenarios {
  with_tool(() => {
    write_file("up.steps", "# To do.\n\n\t# wait 1\n")
    expect run_command("board run up.steps --dry-run") == refusal("up.steps: it has no steps")
  })
}

test "a script whose port is missing exits with 3, before its first step" with scenarios {
  with_tool(() => {
    write_file("b.chain", dac_chain)
    write_file("up.steps", "wait 1\nwrite dac level 0x20\n")
    expect run_command("b.chain run up.steps --port no-such-port") == CommandResult {
      exit_code: 3,
      stderr: "scanchain: no-such-port: no such file or folder; no data register was written\n",
    }
  })
}

test "an expect is only refused for a nudge if nothing else is wrong with it" with scenarios {
  with_tool(() => {
    (words, message) = each(
      ("mode+=8", "mode+=8 doesn't fit in 3 bits"),
      ("mode+=1 speed=1", "control has no field named speed"),
      ("mode+=1 mode=1", "mode is named twice"),
      ("mode+=1 enable-=1", "expected FIELD=VALUE, and not mode+=1"),
    )

    expect run_command("-n board expect fpga control {words}") == refusal(message)
  })
}
